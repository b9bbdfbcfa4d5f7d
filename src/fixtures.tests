// Builds the inputs that the tests of several modules need.

// Each of these puts a file's usual headings above its rows.
pub fn fields_csv(rows: Str) -> Text { "village,crop,area,unit\n{rows}" }
pub fn villages_csv(rows: Str) -> Text { "village,district,province,weight\n{rows}" }
pub fn zoned_villages_csv(rows: Str) -> Text { "village,district,province,weight,zone\n{rows}" }
pub fn units_csv(rows: Str) -> Text { "unit,hectares,province,district\n{rows}" }
pub fn farmland_csv(rows: Str) -> Text { "district,province,area,unit\n{rows}" }
