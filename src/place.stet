// Where a district is. Its name alone won't do, since two provinces may use the same one.
import ./names { Name }

pub data Place { province: Name, district: Name }

// This is the same for two places whose names match, however they were typed.
pub data PlaceKey { province: Text, district: Text }

pub fn Place.key(self) -> PlaceKey {
  PlaceKey { province: @province.key, district: @district.key }
}

// Names the place in a message.
pub fn Place.full_name(self) -> Text { "\"{@district.text}\" in \"{@province.text}\"" }
