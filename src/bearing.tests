import server/scenarios
import ./main { expect_refusal }
import ./samples { hale_monuments, with_second_course }

test "each quadrant has its azimuths" {
  expect read("N 42°15' E") == 2535
  expect read("S 42°15' E") == 8265
  expect read("S 42°15' W") == 13_335
  expect read("N 42°15' W") == 19_065
  expect read("N 0°01' W") == 21_599
}

test "every azimuth reads back from its text" {
  for azimuth in 0..21_600 { expect read(write(azimuth)) == azimuth }
}

test "every bearing off the cardinal directions is written back as it was" {
  (meridian, side) = (each("N", "S"), each("E", "W"))
  for angle in 1..5400 {
    text = "{meridian} {angle / 60}°{angle % 60 / 10}{angle % 10}' {side}"
    expect read(text).map(azimuth => write(azimuth)) == text
  }
}

fn rewritten(text: Str) -> Text? { write(try read(text)) }

test "a cardinal direction has one normalized text" {
  expect rewritten(each("N 0°00' E", "N 0°00' W")) == "N 0°00' E"
  expect rewritten(each("S 0°00' E", "S 0°00' W")) == "S 0°00' E"
  expect rewritten(each("N 90°00' E", "S 90°00' E")) == "N 90°00' E"
  expect rewritten(each("N 90°00' W", "S 90°00' W")) == "N 90°00' W"
}

test "other ways to type a bearing are normalized" {
  typed = each("N7°5'E", " n 07 05 e ", "N7-05E", "N07-05E", "N 7º 05′ E", "N 7 ° 05’ E")
  expect rewritten(typed) == "N 7°05' E"
  expect rewritten(each("S 42° W", "S42W")) == "S 42°00' W"
}

test "what isn't a quadrant bearing is refused" {
  for text in [
    "",
    "N",
    "NE",
    "N E",
    "42°15'",
    "E 42°15' N",
    "N 42°15'",
    "N 42°15' E x",
    "N 90°01' E",
    "N 91° E",
    "N 42°60' E",
    "N -42° E",
    "N 42°-15' E",
    "N 42.5° E",
    "N 42°15'30\" E",
    "N 42°15\" E",
    "N 42 15 30 E",
    "N 15' E",
    "N 4215 E",
    "N0045E",
    "N045E",
    "N000E",
    "N007-05E",
    "N7-005E",
    "N 7°0030' E",
    "N 9223372036854775807° E",
    "N 42°°15' E",
  ] {
    expect read(text) is none
  }
}

test "degrees and minutes that are run together aren't read as degrees" with scenarios {
  expect_refusal(
    with_second_course("S47-45E,12,34") + "Hale,1887-06-14,Pipe,Post,N0045E,40,0\n",
    hale_monuments,
    `lines.csv:4: bearing is "N0045E", but has to be whole degrees and minutes up to 90°, `
      + "such as N 42°15' E",
  )
}

test "no text between the letters causes a panic" (middle: Text) { _ = read("N{middle}E") }
