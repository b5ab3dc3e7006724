import server/scenarios { run_command }
import ./main { refusal, with_tool }

// Only the first mark is safe here, and a chart that called it "any mark" would ruin the part.
fn expect_refused(names: Str, message: Str) {
  with_tool(() => {
    expect run_command("--drive 8tpi --gear 32 --marks 2 --names '{names}' 2.25tpi")
      == refusal("--names {message}")
  })
}

test "each mark needs one name" with scenarios {
  expect_refused(each("a", "a,b,c", "a,b,"), "needs one name for each mark")
}

test "a name has to show on the page" with scenarios {
  names = each("a,", "a,\u{200b}", "a,b\u{1b}", "\u{2800},b", "\u{3099},b")
  expect_refused(names, "has a name that's blank or can't be printed")
}

test "two names have to differ in more than case, width, spacing or form" with scenarios {
  expect_refused(each("a,a", "a,A", "1,１", "赤 1,赤1", "1,①"), "has two names that look alike")
}

test "a name can't pass for the chart's own words, or for two names" with scenarios {
  names = each(
    "any mark,b",
    "Any Mark,b",
    "ａｎｙ mark,b",
    "any  mark,b",
    "any mark.,b",
    "KEEP THE DRIVE ENGAGED,b",
    "a，b,b",
    "イ、ロ,ロ",

    // Normalizing a name turns these signs into a space and an accent, which once let them through.
    "any‾mark,B",
    "keep‾the‾drive‾engaged,B",
    "any￣mark,B",
    "any mark´,B",
    "any mark¨,B",
    "any\u{2017}mark,B",
    "any\u{fe4c}mark,B",
    "A,keep\u{fe49}the\u{fe49}drive\u{fe49}engaged´",
  )
  expect_refused(names, "has a name that looks like the chart's own words, or like two names")
}

// A place in a name, which wraps round at its end.
type Position = Int where 0 <= it < 32

// Ways to retype a name that leave it reading the same.
type Retyping = space(Position) | wide_space(Position) | capital(Position) | full_width(Position)

fn retyped(name: Str, changes: [Retyping]) -> Text {
  var chars = name.char_list()
  for change in changes {
    match change {
      :space(at) => chars.insert(at % (chars.size + 1), ' ')
      :wide_space(at) => chars.insert(at % (chars.size + 1), '\u{3000}')
      :capital(at) => chars[at % chars.size] = unicode.upper_char(chars[at % chars.size])
      :full_width(at) => chars[at % chars.size] = full_width(chars[at % chars.size])
    }
  }

  chars.map(c => "{c}").join("")
}

fn full_width(c: Char) -> Char {
  if c is not '!'..='~' { return c }
  Char.of(u32(Int(c) + 0xfee0)) else panic("each of those has a full-width form")
}

test "retyping hides no blank name, repeated name or comma" (changes: List<Retyping>) {
  expect parse("line 1,{retyped("\u{2800}", changes)}", 2) fails :unreadable
  expect parse("line 1,{retyped("line 1", changes)}", 2) fails :alike
  expect parse("line 1,{retyped(each("a，b", "イ、ロ", "イ､ロ"), changes)}", 2) fails :misleading
}

test "retyping and punctuation hide neither phrase" (at: Position, changes: List<Retyping>) {
  var name: Text = each("any mark", "keep the drive engaged")
  name.insert(at % (name.size + 1), each("", ".", "-", "_", "*", "。", "・", "「"))
  expect parse("line 1,{retyped(name, changes)}", 2) fails :misleading
}

fn chars_in(category: Str) -> List<Char> {
  ranges = unicode.category_ranges(category) else panic("a test's category exists")
  var chars = List<Char>()
  for range in ranges.chunks(2) {
    for code in range[0]..=range[1] {
      chars.push(Char.of(u32(code)) else panic("a test's category has no surrogates"))
    }
  }

  chars
}

// Unicode calls these letters, though they print as accents and apostrophes.
const accent_like_letters = "ˆˇˉˊ\u{2cb}ˍˎˏˬⸯꞈʹ\u{2ba}ʻʼˈ\u{2ee}ͺﾞﾟ\u{fe70}"

fn all_decorations() -> List<Text> {
  signs = chars_in("P") + chars_in("S") + accent_like_letters.char_list()
  signs.map(c => "{c}") + chars_in("M").map(accent => " {accent}")
}

const decorations = all_decorations()

test "no punctuation mark, symbol or lone accent gets the chart's own words through" {
  phrase = each("any mark", "keep the drive engaged")
  for sign in decorations {
    for name in [sign + phrase, phrase.replace(" ", sign), phrase + sign] {
      expect parse("B,{name}", 2) fails _
    }
  }
}

// A symbol such as ⓐ can stand for a letter, or be one more decoration.
type Disguise = decoration(Position, u16) | extra_circled(Position, u8) | circled(Position)

const circled_letters = "ⓐⓑⓒⓓⓔⓕⓖⓗⓘⓙⓚⓛⓜⓝⓞⓟⓠⓡⓢⓣⓤⓥⓦⓧⓨⓩ".char_list().map(c => "{c}")

fn circled(part: Str) -> Text {
  if part[0] is 'a'..='z' { circled_letters[part[0] - 'a'] } else { part }
}

test "no mix of them gets the chart's own words through" (disguises: List<Disguise>) {
  var parts = each("any mark", "keep the drive engaged").char_list().map(c => "{c}")
  for disguise in disguises {
    places = parts.size + 1
    match disguise {
      :decoration(at, pick) => parts.insert(at % places, decorations[pick % decorations.size])
      :extra_circled(at, pick) => parts.insert(at % places, circled_letters[pick % 26])
      :circled(at) => parts[at % parts.size] = circled(parts[at % parts.size])
    }
  }

  expect parse("B,{parts.join("")}", 2) fails _
}

test "a letter, a digit or an accent on a letter makes other words" {
  name = each(
    "many mark",
    "any‾marks",
    "any mark 2",
    "any markア",
    "ány mark",
    "any mark\u{301}",
    "any‾mar",
    "´",
    "™",
  )
  expect parse("B,{name}", 2) == ["B", name]
}

test "a name that reads as itself is kept as it was typed" (changes: List<Retyping>) {
  name = retyped(each("line 2", "line 1.", "line -1", "any", "が", "○", "▲", "-", "|"), changes)
  expect parse("line 1,か,●,{name}", 4) == ["line 1", "か", "●", copy unicode.trim(name)]
}
