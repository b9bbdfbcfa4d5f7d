// Inputs that are wrong or damaged, and saving the result.
import server/scenarios { CommandResult, check_all_or_nothing, check_concurrent, read_file }
import server/scenarios { run_command, write_file }
import /src/fixtures { fields_csv }
import /src/main { Input, fields_file, inputs, refusal, unused_unit, with_tool }

test "a mistake in the data exits with 1, and says where it is" with scenarios {
  with_tool(() => {
    write_file("fields", "{fields_file}\nE,Maize,2,jarib\n")
    expect run_command(inputs)
      == refusal(1, "fields, line 8: the units file has no \"jarib\" for Swat, Khyber Pakhtunkhwa")
    no_land = ["A", "B", "C", "D", "E"].map(village => "{village},Wheat,0,acre\n").join("")
    write_file("fields", fields_csv("{no_land}"))
    refused = refusal(1, "fields: no field has any area")
    expect run_command(inputs)
      == CommandResult { ..refused, stderr: unused_unit(4, "bigha") + refused.stderr }
    write_file("fields", [u8(0xff)])
    expect run_command(inputs).exit_code == 1
  })
}

// Changes one byte of an input, or cuts it off there.
test "a damaged input is drawn or refused" (position: u8, new_byte: u8?) with scenarios {
  input = each(Input.all)
  var damaged = copy input.contents.bytes
  at = Int(position) % damaged.size
  if new_byte is some(byte) { damaged[at] = byte } else { damaged.truncate(at) }
  with_tool(() => {
    write_file(input.name, damaged)
    result = run_command("{inputs} {input.options}")
    if result.exit_code == 0 {
      expect result.stdout.ends_with("</svg>\n")
    } else {
      expect result.exit_code == 1 and result.stdout == ""

      // Other damage may only show in a later file, but this one is read last.
      if input is :farmland { expect result.stderr.contains("farmland") }
    }
  })
}

test "an input is never overwritten" with scenarios {
  out = each(Input.all)
  command = "{inputs} {each(out.options, Input.farmland.options)} -o {each("", "./")}{out.name}"
  with_tool(() => {
    expect run_command(command) == refusal(2, "--out is one of the inputs")
    for input in Input.all { expect read_file(input.name) == input.contents }
  })
}

test "a refused survey leaves the saved file as it was" with scenarios {
  with_tool(() => {
    write_file("saved", "last year's")
    write_file("fields", "{fields_file}\nE,Maize,two,acre\n")
    expect run_command("{inputs} -o saved").exit_code == 1
    expect read_file("saved") == "last year's"
  })
}

test "whatever fails, the saved file is the old one or the new one" with scenarios {
  with_tool(() => {
    write_file("saved", "last year's")
    check_all_or_nothing("{inputs} -o saved")
  })
}

test "two runs that save to one file act as if one came after the other" with scenarios {
  with_tool(() => check_concurrent("{inputs} -o saved", "{inputs} --format csv -o saved"))
}
