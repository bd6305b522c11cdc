// Reads one line of the technician's list, such as "house Ana Quispe pole=p3 phase=A watts=600".
import printf
import unicode
import ./limits { Limits, Multiple, Percent }
import ./network {
  Amps, Generator, Hookup, Hundredths, Metres, Ohms, Phase, TenThousandths, Tenths, Volts, Watts,
  Wire,
}

// A pole, and the span that feeds it. Other entries are still referred to by name.
pub data PoleEntry {
  name: Text,
  from: Text,
  metres: Metres,
  wire: Text,
  neutral: Text,
  phases: List<Phase>,
  fuse: Amps?,
}

pub data HouseEntry { name: Text, pole: Text, hookup: Hookup, watts: Watts, is_fixed: Bool = false }

pub type Entry =
  | generator(Generator)
  | wire(Wire)
  | pole(PoleEntry)
  | house(HouseEntry)
  | limits(Limits)

pub data BadEntry { message: Text }

table Kind  | keys: [Str] {
  generator | ["volts", "ohms"]
  wire      | ["ohms-per-km", "amps"]
  pole      | ["from", "metres", "wire", "neutral", "phases", "fuse"]
  house     | ["pole", "phase", "watts", "fixed"]
  limits    | ["drop", "fault", "imbalance", "gap"]
}

type Line { kind: Kind, name_words: List<Text>, values: Map<Text, Text> }
  claim every key, _ in @values { @kind.keys.has(key) }
  claim if @kind == :limits { @name_words.is_empty() }

// Names are compared and printed, so an accent gets one spelling, and a control character is
// replaced.
fn plain_word(word: Str) -> Text { printf.replace_control_chars(unicode.nfc(word)) }

fn words_before_comment(text: Str) -> List<Text> {
  spec all = unicode.words(text)
  claim result.size == (all.find_where(word => word.starts_with("#")) else all.size)
  claim every at in 0..result.size { result[at] == plain_word(all[at]) }

  var words = List<Text>()
  for word in unicode.words(text) {
    if word.starts_with("#") { break }
    words.push(plain_word(word))
  }

  words
}

// Whether the line has just these words, which come after its kind.
spec fn Line.has_just(self, words: [Text]) -> Bool {
  @name_words == words.filter(word => not word.has('='))
    and (every word in words {
      if word.cut('=').1 is some(value) { @values.get(word.cut('=').0) == value }
    })
    and every key, value in @values {
      words.any(word => word.cut('=').0 == key and word.cut('=').1 == value)
    }
}

fn split_line(first: Str, words: [Text]) -> Line {
  claim if succeeds { result.kind.name == first and result.has_just(words) }

  kind = Kind.from_name(first) else fail BadEntry {
    message: "a line starts with generator, wire, pole, house or limits, not \"{first}\"",
  }

  var line = Line { kind, name_words: [], values: Map() }
  for at, word in words {
    invariant line.kind == kind and line.has_just(words[..at])

    (key, value) = word.cut('=')
    if value is some(given) {
      line.set(key, given)
    } else if line.values.is_empty() and kind != :limits {
      line.name_words.push(word)
    } else {
      fail BadEntry { message: "expected key=value with no spaces, not \"{word}\"" }
    }
  }

  line
}

fn Line.set(edit self, key: Str, value: Str) {
  if not @kind.keys.has(key) {
    fail BadEntry { message: "\"{key}=\" isn't one of this line's keys: {@kind.keys.join(", ")}" }
  }

  if @values.has(key) { fail BadEntry { message: "{key}= is given twice" } }
  if value.is_empty() {
    fail BadEntry { message: "{key}= needs a value, with no space before it" }
  }

  @values[key] = value
}

// Only a house's name may have several words, since no other line refers to it.
fn Line.name(self) -> Text {
  if @name_words.is_empty() { fail BadEntry { message: "this {@kind.name} needs a name" } }
  name = @name_words.join(" ")
  if @name_words.size > 1 and @kind != :house {
    fail BadEntry { message: "a {@kind.name}'s name is one word, not \"{name}\"" }
  }

  name
}

fn Line.text(self, key: Str) -> Text {
  @values.get(key) else fail BadEntry { message: "this {@kind.name} needs {key}=" }
}

fn Line.refusal(self, key: Str, wanted: Str) -> BadEntry {
  BadEntry { message: "{key}={@text(key)} should be {wanted}" }
}

// Extra places are refused even if they're zeros, since "1.200" may be meant as twelve hundred.
fn plain_decimal<D: Decimal>(text: Str) -> D? {
  if not text.bytes.all(byte => byte.is_digit() or byte == '.') { return none }
  if text.cut('.').1 is some(places) and places.size > D.places { return none }
  D.read(text)
}

fn Line.volts(self) -> Volts {
  if @text("volts").parse_digits(10) is some(number) and Volts.of(number) is some(volts) {
    return volts
  }

  fail @refusal("volts", "a whole number from 1 to 100000")
}

fn Line.watts(self) -> Watts {
  if @text("watts").parse_digits(10) is some(number) and Watts.of(number) is some(watts) {
    return watts
  }

  fail @refusal("watts", "a whole number from 0 to 10000000")
}

fn Line.metres(self) -> Metres {
  if plain_decimal<Hundredths>(@text("metres")) is some(number)
      and Metres.of(number) is some(metres) {
    return metres
  }

  fail @refusal("metres", "from 0.01 to 100000, with at most 2 decimal places")
}

fn Line.ohms(self, key: Str) -> Ohms {
  if plain_decimal<TenThousandths>(@text(key)) is some(number) and Ohms.of(number) is some(ohms) {
    return ohms
  }

  fail @refusal(key, "from 0.0001 to 1000, with at most 4 decimal places")
}

fn Line.amps(self, key: Str) -> Amps {
  if plain_decimal<Tenths>(@text(key)) is some(number) and Amps.of(number) is some(amps) {
    return amps
  }

  fail @refusal(key, "from 0.1 to 100000, with at most 1 decimal place")
}

fn Line.percent(self, key: Str) -> Percent {
  if plain_decimal<Tenths>(@text(key).trim_suffix("%")) is some(number)
      and Percent.of(number) is some(percent) {
    return percent
  }

  fail @refusal(key, "a percentage from 0 to 100, with at most 1 decimal place")
}

fn Line.multiple(self, key: Str) -> Multiple {
  if plain_decimal<Tenths>(@text(key)) is some(number) and Multiple.of(number) is some(multiple) {
    return multiple
  }

  fail @refusal(key, "from 1 to 100, with at most 1 decimal place")
}

fn Line.hookup(self) -> Hookup {
  letters = @text("phase").lower_ascii()
  if Phase.from_name(letters) is some(phase) { return :one(phase) }
  if letters.size == 3 and Phase.all.all(phase => letters.contains(phase.name)) {
    return :all_three
  }

  fail @refusal("phase", "A, B or C, or ABC for all three")
}

fn Line.phases(self) -> List<Phase> {
  letters = @text("phases").upper_ascii()
  phases = Phase.all.filter(phase => letters.contains(phase.letter))
  if phases.size != letters.size {
    fail @refusal("phases", "some of A, B and C, as in ABC or B")
  }

  phases
}

fn Line.yes_or_no(self, key: Str) -> Bool {
  match @text(key) {
    "yes" => true
    "no" => false
    else => fail @refusal(key, "yes or no")
  }
}

fn Line.pole(self) -> PoleEntry {
  PoleEntry {
    name: @name(),
    from: @text("from"),
    metres: @metres(),
    wire: @text("wire"),
    neutral: @text(if @values.has("neutral") { "neutral" } else { "wire" }),
    phases: @phases(),
    fuse: if @values.has("fuse") { @amps("fuse") } else { none },
  }
}

fn Line.limits(self) -> Limits {
  var chosen = Limits {}
  if @values.has("drop") { chosen.drop = @percent("drop") }
  if @values.has("fault") { chosen.fault = @multiple("fault") }
  if @values.has("imbalance") { chosen.imbalance = @percent("imbalance") }
  if @values.has("gap") { chosen.gap = @percent("gap") }
  chosen
}

spec fn is_spelled(hookup: Hookup, letters: Str) -> Bool {
  match hookup {
    :one(phase) => letters == phase.name
    :all_three => letters is "abc" | "acb" | "bac" | "bca" | "cab" | "cba"
  }
}

// Whether `entry` has the value that `key=value` gives it.
spec fn is_set(entry: Entry, key: Str, value: Str) -> Bool {
  match entry {
    :generator(generator) => (key == "volts" and value.parse_digits(10) == generator.volts)
      or (key == "ohms" and TenThousandths.read(value) == generator.ohms)
    :wire(wire) => (key == "ohms-per-km" and TenThousandths.read(value) == wire.ohms_per_km)
      or (key == "amps" and Tenths.read(value) == wire.amps)
    :pole(pole) => (key == "from" and value == pole.from)
      or (key == "metres" and Hundredths.read(value) == pole.metres)
      or (key == "wire" and value == pole.wire)
      or (key == "neutral" and value == pole.neutral)
      or (key == "phases" and pole.phases.size == value.size and every phase: Phase {
        pole.phases.has(phase) == value.upper_ascii().contains(phase.letter)
      })
      or (key == "fuse" and pole.fuse is some(amps) and Tenths.read(value) == amps)
    :house(house) => (key == "pole" and value == house.pole)
      or (key == "phase" and is_spelled(house.hookup, value.lower_ascii()))
      or (key == "watts" and value.parse_digits(10) == house.watts)
      or (key == "fixed" and value == if house.is_fixed { "yes" } else { "no" })
    :limits(limits) => (key == "drop" and Tenths.read(value.trim_suffix("%")) == limits.drop)
      or (key == "fault" and Tenths.read(value) == limits.fault)
      or (key == "imbalance" and Tenths.read(value.trim_suffix("%")) == limits.imbalance)
      or (key == "gap" and Tenths.read(value.trim_suffix("%")) == limits.gap)
  }
}

// Whether each key is given, or else may be left out and has its default.
spec fn guesses_nothing(entry: Entry, is_given: fn(Str) -> Bool) -> Bool {
  match entry {
    :generator(_) => is_given("volts") and is_given("ohms")
    :wire(_) => is_given("ohms-per-km") and is_given("amps")
    :pole(pole) => is_given("from")
      and is_given("metres")
      and is_given("wire")
      and is_given("phases")
      and (is_given("fuse") or pole.fuse is none)
      and (is_given("neutral") or pole.neutral == pole.wire)
    :house(house) => is_given("pole")
      and is_given("phase")
      and is_given("watts")
      and (is_given("fixed") or not house.is_fixed)
    :limits(limits) => (is_given("drop") or limits.drop == 6)
      and (is_given("fault") or limits.fault == 3)
      and (is_given("imbalance") or limits.imbalance == 20)
      and (is_given("gap") or limits.gap == 5)
  }
}

spec fn is_headed(entry: Entry, kind: Str, name_words: [Text]) -> Bool {
  match entry {
    :generator(generator) => kind == "generator" and generator.name == name_words.join(" ")
    :wire(wire) => kind == "wire" and wire.name == name_words.join(" ")
    :pole(pole) => kind == "pole" and pole.name == name_words.join(" ")
    :house(house) => kind == "house" and house.name == name_words.join(" ")
    :limits(_) => kind == "limits" and name_words.is_empty()
  }
}

fn Line.entry(self) -> Entry {
  claim if succeeds { is_headed(result, @kind.name, @name_words) }
  claim if succeeds { guesses_nothing(result, key => @values.has(key)) }
  claim if succeeds {
    every key, value in @values { is_set(result, key, value) }
  }

  match @kind {
    :generator => Entry.generator(Generator { name: @name(), volts: @volts(), ohms: @ohms("ohms") })
    :wire =>
      Entry.wire(Wire { name: @name(), ohms_per_km: @ohms("ohms-per-km"), amps: @amps("amps") })
    :pole => Entry.pole(@pole())
    :house => Entry.house(HouseEntry {
      name: @name(),
      pole: @text("pole"),
      hookup: @hookup(),
      watts: @watts(),
      is_fixed: @values.has("fixed") and @yes_or_no("fixed"),
    })
    :limits => Entry.limits(@limits())
  }
}

// Returns none for a line that's blank or only a comment.
pub fn read_entry(text: Str) -> Entry? {
  spec words = words_before_comment(text)
  claim if succeeds { (result is none) == words.is_empty() }

  // Every word is used: the first as the kind, and each other as part of the name or as a value.
  claim if succeeds and result is some(entry) {
    is_headed(entry, words[0], words[1..].filter(word => not word.has('=')))
      and every word in words[1..] {
        if word.cut('=').1 is some(value) { is_set(entry, word.cut('=').0, value) }
      }
  }

  claim if succeeds and result is some(entry) {
    guesses_nothing(entry, key => words[1..].any(word => word.has('=') and word.cut('=').0 == key))
  }

  listed = words_before_comment(text)
  first = try listed.first()
  split_line(first, listed[1..]).entry()
}
