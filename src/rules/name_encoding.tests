// Spaces around a name, invisible characters in it, and how its accents are encoded change nothing.
import unicode
import server/scenarios { CommandResult }
import ../helpers { ditto_refusals, lines_header, monuments_header, readings, tag }
import ../input { read_lines }
import ../main { run_adjusted, run_compass, with_files }
import ../samples { hale_lines, hale_monuments, hale_report }

test "a pasted no-break space doesn't make a different crew or corner" {
  [line] =
    read_lines("{lines_header}Hale\u{a0},1887-06-14,\u{a0}A,B,N1E,1,0\n") else panic("one line")
  expect (line.tag, line.from) == (tag(), "A")
}

test "every invisible character is left out of a name, and isn't a name by itself" {
  for code in 0..0x11_0000 {
    hidden = Char.of(u32(code)) else continue
    if not unicode.is_default_ignorable(hidden) { continue }
    expect readings("{hidden} Pen{hidden}\u{303}a {hidden}") == List.filled(4, "Peña")
    expect readings("{hidden}") == ditto_refusals()
  }
}

test "names are the same if they're canonically equivalent, and not if they're only alike" {
  expect readings(each("Vie\u{323}\u{302}t", "Vie\u{302}\u{323}t", "Vi\u{ea}\u{323}t"))
    == readings("Vi\u{1ec7}t")
  expect readings("\u{212b}s") == readings("\u{c5}s")
  for name in ["¼", "1\u{2044}4", "\u{fb01}r", "Cor\u{a0}1", "Cor  1", "\u{ff21}"] {
    expect readings(name) == List.filled(4, "{name}")
  }
}

test "names that look the same are one corner, or one crew" with scenarios {
  lines = lines_header
    + "Hale,1887-06-14,Stone,Peña,N42-15E,20,0\n"
    + "Hale,1887-06-14,Peña,Pipe,S47-45E,12,34\n"
    + "Hale\u{200b},1887-06-14,Pipe,Post,S42-15W,20,3\n"
    + "Hale,1887-06-14,Post,Stone\u{200e},N47-45W,12,34\n"
  stdout = hale_report.replace("Oak ", "Peña")
  with_files(lines, hale_monuments.replace("Oak", "Pen\u{303}a"), () => {
    expect run_compass() == CommandResult { stdout }
  })
}

test "an accent still makes a different name" with scenarios {
  monuments = hale_monuments.replace("Stone", each("Peña", "Pen\u{303}a"))
  with_files(hale_lines.replace("Stone", "Pena"), monuments, () => {
    expect run_compass().stdout.ends_with("Monuments that no line names\nPeña\n")
  })
}

// Some of Unicode's default ignorables. They include marks, and a letter.
const invisibles = [
  '\u{ad}', '\u{34f}', '\u{200b}', '\u{200d}', '\u{200e}', '\u{202e}', '\u{2060}', '\u{3164}',
  '\u{fe0f}', '\u{feff}', '\u{e0041}',
]

// Another way to type a name. Each of `hidden` chooses an invisible character, and its place.
data Disguise { is_decomposed: Bool, is_padded: Bool, hidden: List<(u8, u8)> }

fn Disguise.of(self, name: Str) -> Text {
  padded = if @is_padded { " {name}\u{a0} " } else { "{name}" }
  var chars = (if @is_decomposed { unicode.nfd(padded) } else { padded }).char_list()
  for (choice, place) in @hidden {
    chars.insert(Int(place) % (chars.size + 1), invisibles[Int(choice) % invisibles.size])
  }

  chars.map(char => "{char}").join("")
}

// In the file, each name is between two bars. They take the disguises in turn.
fn disguised(file: Str, disguises: [Disguise]) -> Text {
  var text = ""
  for at, piece in file.split('|').list() {
    is_changed = at % 2 == 1 and not disguises.is_empty()
    text += if is_changed { disguises[at / 2 % disguises.size].of(piece) } else { "{piece}" }
  }

  text
}

// A row to add to a good survey's lines, or to its monuments, for each rule about names.
table Extra    | from_and_to: Str? | monument: Str?          | exit_code: u8 {
  nothing      | none              | none                    | 0
  lost_corner  | "|Việt|,|Pena|"   | none                    | 0
  unused       | none              | "|Zoë|,1,2"             | 0
  no_route     | "|Zoë|,|Ash|"     | none                    | 1
  same_ends    | "|Việt|,|Việt|"   | none                    | 2
  one_monument | "|Peña|,|Zoë|"    | "|Zoë|,5854.76,3009.35" | 2
  listed_twice | none              | "|Peña|,1,2"            | 2
  other_case   | "|Stone|,|peña|"  | none                    | 2
  listed_case  | none              | "|PEñA|,1,2"            | 2
  accent_case  | "|Stone|,|PEÑA|"  | none                    | 0
  ditto        | "|Stone|,|Ditto|" | none                    | 2
  listed_ditto | none              | "|» »|,1,2"             | 2
  near_ditto   | "|Stone|,|dó|"    | none                    | 0
}

test "invisible characters in names, and their accents' encoding, change nothing" (
  extra: Extra,
  in_lines: List<Disguise>,
  in_monuments: List<Disguise>,
) with scenarios {
  lines = lines_header
    + "|Núñez|,1887-06-14,|Stone|,|Peña|,N42-15E,20,0\n"
    + "|Núñez|,1887-06-14,|Peña|,|돌 2|,S47-45E,12,34\n"
    + "|Núñez|,1887-06-14,|돌 2|,|Việt|,S42-15W,20,3\n"
    + "|Núñez|,1887-06-14,|Việt|,|Stone|,N47-45W,12,34\n"
    + (extra.from_and_to.map(ends => "|Núñez|,1887-06-14,{ends},N1E,1,0\n") else "")
  monuments = monuments_header
    + "|Stone|,5000.00,2000.00\n|Peña|,5854.76,3009.35\n|돌 2|,5232.08,3536.92\n"
    + (extra.monument else "")

  with_files(disguised(lines, []), disguised(monuments, []), () => {
    plain = [run_compass(), run_adjusted()]
    expect plain.all(ran => ran.exit_code == extra.exit_code)

    scenarios.write_file("lines.csv", disguised(lines, in_lines))
    scenarios.write_file("monuments.csv", disguised(monuments, in_monuments))
    expect [run_compass(), run_adjusted()] == plain
  })
}
