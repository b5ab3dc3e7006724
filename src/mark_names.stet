// Which names a dial's marks may have. A name that could be taken for another mark's, or for the
// chart's own words, would send the tool into the wrong place.
import unicode
import ./pitch { Count }

// The chart's own words, which it prints in place of names.
pub const any_mark = "any mark"
pub const keep_engaged = "KEEP THE DRIVE ENGAGED"

// A name can't be what the chart prints in place of names, or read as a list of several.
pub type MarkName = Text where it != any_mark and it != keep_engaged and not it.has(',')

pub table Fault | message: LogLine {
  wrong_count   | "needs one name for each mark"
  unreadable    | "has a name that's blank or can't be printed"
  alike         | "has two names that look alike"
  misleading    | "has a name that looks like the chart's own words, or like two names"
}

// Reads names that are separated by commas, and fails with the first rule that they break.
pub fn parse(list: Str, marks: Count) -> List<MarkName> {
  names = list.split(',').map(name => copy unicode.trim(name))
  if names.size != marks { fail Fault.wrong_count }

  if names.any(name => looks_blank(name)) or has_unprintable(list) { fail Fault.unreadable }

  folded_names = names.map(name => folded(name))
  if any_look_alike(folded_names) { fail Fault.alike }

  if folded_names.any(name => reads_as_two_names(name)) { fail Fault.misleading }
  if names.any(name => reads_as_own_words(name)) { fail Fault.misleading }

  names.map(name => MarkName.of(name) else panic("whatever looks like that was refused"))
}

fn looks_blank(name: Str) -> Bool { unicode.display_width(without(name, is_gap)) == 0 }

fn has_unprintable(text: Str) -> Bool {
  text.char_list().any(c => c.is_unsafe_to_print() or unicode.is_default_ignorable(c))
}

// Names that differ only in case, width, spacing or form, as 1 and ① do, fold to the same text.
// Punctuation and accents are kept, so A and A´ are two names.
fn folded(name: Str) -> Text { unicode.name_key(without(unicode.nfkc(name), is_gap)) }

fn any_look_alike(folded_names: [Text]) -> Bool { Set.of(folded_names).size < folded_names.size }

// Folding turns the other widths of these commas into them.
fn reads_as_two_names(folded_name: Str) -> Bool {
  folded_name.contains(",") or folded_name.contains("、")
}

const folded_own_words: List<Text> = [folded(any_mark), folded(keep_engaged)]

// This is stricter than the rule for two names, since no decoration makes "any mark" safe to print.
fn reads_as_own_words(name: Str) -> Bool { folded_own_words.any(phrase => spells(name, phrase)) }

// Says whether the name folds to the phrase once some of its decorations are passed over.
// A symbol can also spell letters, as ⓐ and ™ do, so each is tried both ways. That's why the name
// isn't folded as a whole, which would turn a symbol into letters or an accent on one.
fn spells(name: Str, folded_phrase: Str) -> Bool {
  // Each way of reading the name so far leaves some of the phrase unread.
  var unread = Set.of([copy folded_phrase]), can_pass_over = true
  for c in name.chars {
    // A combining accent goes with what it sits on. On a letter or a digit it has to be read, so
    // "ány mark" is other words, but on a gap or a symbol it's one more decoration.
    if not is_combining(c) { can_pass_over = is_decoration(c) }

    letters = without(folded("{c}"), unicode.is_punctuation_or_symbol)
    after_reading = unread.filter_map(rest => rest.strip_prefix(letters).map(left => copy left))
    if not can_pass_over { unread = Set() }
    unread.extend(after_reading)
    if unread.is_empty() { return false }
  }

  unread.has("")
}

// A gap, a punctuation mark, a symbol or an accent that stands by itself.
fn is_decoration(c: Char) -> Bool {
  unicode.is_punctuation_or_symbol(c)
    or is_accent_like_letter(c)
    or unicode.nfkc("{c}").char_list().all(part => is_gap(part) or is_combining(part))
}

// Unicode calls some lone accents and apostrophes letters, such as ˆ, ˇ and ʼ.
fn is_accent_like_letter(c: Char) -> Bool {
  c is '\u{2b9}'..='\u{2bf}' | '\u{2c6}'..='\u{2cf}' | '\u{2ec}' | '\u{2ee}' | '\u{2e2f}'
    | '\u{a788}'
}

fn is_combining(c: Char) -> Bool {
  unicode.category(c) is :nonspacing_mark | :spacing_mark | :enclosing_mark
}

// The Braille cell with no dots prints as a space, though Unicode calls it a symbol.
fn is_gap(c: Char) -> Bool { c.is_space() or c == '\u{2800}' }

fn without(text: Str, is_dropped: fn(Char) -> Bool) -> Text {
  unicode.split_where(text, is_dropped).join("")
}
