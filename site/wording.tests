// No search can know every way to name a medicine. So this doesn't look for what the page mustn't
// say: wording.txt lists all that it may, and every string in its Stet source has to be there. So
// does each line of index.html, and each piece of a style sheet that could show words.
//
// Before you add a line to that list, read it as a patient would. It mustn't tell her to start,
// stop, skip, delay or change any medicine.
const sources = embed "src/"
const public_files = embed "public/"
const page: Str = embed "index.html"
const styles: Str = embed "style.css"
const approved_list: Str = embed "wording.txt"

// Reads Stet source, and keeps each string that has a letter in it. A hole is kept as `{}`.
type Scanner { source: [u8], at: Int = 0, found: List<Text> = [] }

fn strings_in(source: [u8]) -> List<Text> {
  var scanner = Scanner { source }
  scanner.read_code()
  if scanner.at < source.size { panic("a brace closes that never opened") }
  scanner.found
}

// Reads up to the brace that closes this block or hole, or else to the end.
fn Scanner.read_code(edit self) {
  while @at < @source.size and @source[@at] != '}' {
    (before, rest) = (@source[..@at], @source[@at..])
    @at += 1
    match rest {
      ['/', '/', ..] => @at += rest.find('\n') else rest.size - 1
      ['"', ..] => @read_string(is_unseen: leads_to_unseen(before))
      ['`', ..] => {
        raw = rest[1..].cut('`').0
        @keep(raw)
        @at += raw.size + 1
      }
      ['{', ..] => {
        @read_code()
        @at += 1
      }
      else => {}
    }
  }
}

// A patient never sees a test's title, a panic's message or the value of one of these attributes.
fn leads_to_unseen(before: [u8]) -> Bool {
  ["\ntest ", "panic(", " class=", " id=", " name=", " role=", " type=", " aria-hidden="].any(
    it => before.ends_with(it)
  )
}

fn Scanner.read_string(edit self, is_unseen: Bool) {
  var text = List<u8>()
  while @source[@at] != '"' {
    byte = @source[@at]
    @at += 1
    text.push(byte)
    if byte == '\\' {
      text.push(@source[@at])
      @at += 1
    } else if byte == '{' {
      @read_code()
      text.push('}')
      @at += 1
    }
  }

  @at += 1
  if not is_unseen { @keep(text) }
}

fn Scanner.keep(edit self, text: [u8]) {
  if text.any(byte => byte is 'a'..='z' | 'A'..='Z') { @found.push(text.utf8_lossy().trim()) }
}

test "a string is found in markup, in a hole and in backticks, but not in a comment" {
  source = [
    `// "Unsaid"`,
    `view A() { <p class="unsaid" title="One">"Two {if x { "three" } else { "4" }} \"five\""</p> }`,
    "const raw = `Six`",
  ].join("\n")

  expect strings_in(source) == ["One", "three", `Two {} \"five\"`, "Six"]
}

// A style sheet's selectors, declarations and at-rules, without its comments.
fn pieces_of(sheet: [u8]) -> List<Text> {
  var pieces = List<Text>(), piece = List<u8>(), at = 0, depth = 0
  while at < sheet.size {
    (byte, rest) = (sheet[at], sheet[at..])
    if rest.starts_with("/*") {
      at += 4 + (rest[2..].find_bytes("*/") else rest.size)
      continue
    }

    token = rest[..token_size(rest)]
    at += token.size
    if byte == '(' { depth += 1 } else if byte == ')' { depth -= 1 }
    if depth == 0 and byte is '{' | '}' | ';' {
      pieces.push(piece.utf8_lossy())
      piece.clear()
    } else {
      piece.extend(token)
    }
  }

  pieces.push(piece.utf8_lossy())
  pieces.map(it => it.words().list().join(" "))
}

// A string is taken whole, and anything else a byte at a time.
fn token_size(rest: [u8]) -> Int {
  if rest[0] is not '"' | '\'' { return 1 }
  var at = 1
  while at < rest.size and rest[at] != rest[0] {
    at += if rest[at] == '\\' { 2 } else { 1 }
  }

  min(at + 1, rest.size)
}

// Words can come from a string, another file, an attribute or a counter, and an escape can hide
// any.
fn could_show_words(piece: Str) -> Bool {
  lower = piece.lower_ascii()
  [`"`, "'", "url(", "attr(", "counter", "symbols", `\`].any(mark => lower.contains(mark))
}

data Phrase { file: Text, words: Text }

fn site_files() -> Map<Text, Text> {
  var files = Map.of(sources, ((file, source)) => (Text(file), source.utf8_lossy()))
  for (file, source) in public_files { files["public/{file}"] = source.utf8_lossy() }
  files["index.html"] = page
  files["style.css"] = styles
  files
}

fn phrases_in(file: Str, source: Str) -> List<Phrase> {
  found: List<Text> = match file.cut_last('.').1 {
    some("stet") => strings_in(source)
    some("css") => pieces_of(source).filter(it => could_show_words(it))
    some("html") => source.lines().filter(it => not it.is_blank()).map(it => Text(it.trim()))
    else => []
  }

  found.map(words => Phrase { file, words })
}

fn phrases_in_page() -> List<Phrase> {
  site_files().map((file, source) => phrases_in(file, source)).flat_map(it => it)
}

// The list has each file's name after a `#`, and then that file's strings.
fn approved_phrases() -> List<Phrase> {
  var found = List<Phrase>(), file = ""
  for line in approved_list.lines().filter(it => not it.is_empty()) {
    match line.strip_prefix("# ") {
      some(name) => file = name
      none => found.push(Phrase { file, words: line })
    }
  }

  found
}

test "the page has no words but those that are approved" {
  approved = Set.of(approved_phrases())
  expect phrases_in_page().filter(it => not approved.has(it)) == []
}

fn is_caught(file: Str, edited: Str) -> Bool {
  approved = Set.of(approved_phrases())
  phrases_in(file, edited).any(it => not approved.has(it))
}

test "advice on a medicine is caught in a style sheet" {
  advice = `.medicines::after { content: "Skip your insulin while you fast." }`
  expect is_caught("views/medicines.css", site_files()["views/medicines.css"] + advice)
}

test "advice on a medicine is caught in index.html" {
  advice = "<p>Stop your blood thinners two days before.</p>"
  expect is_caught("index.html", page.replace("</body>", "{advice}</body>"))
}

test "every way to show words is caught, in every style sheet" {
  rule = each(
    `p::after { content: 'Skip it' }`,
    `p::after { content: "" ";}" "Skip it" }`,
    `p::after { content: "\53\54\49\50" }`,
    `p::after { content: "停药" }`,
    `/* It's */ p::after { content: "/* Skip it */" } /* It's */`,
    `p::after { content: "Skip it"`,
    `:root { --advice: "Skip it" }`,
    `li { list-style-type: "Skip it" }`,
    `p { background: URL(data:image/svg+xml;base64,U2tpcA==) }`,
    `p { background: \75rl(skip.svg) }`,
    `p::after { content: attr(class) }`,
    `p::after { content: counter(letter, upper-alpha) }`,
    `@counter-style advice { system: cyclic; symbols: Skip }`,
    `@import url(advice.css);`,
  )

  sheets = site_files().filter((file, _) => file.ends_with(".css"))
  expect sheets.has("style.css") and sheets.has("views/medicines.css")
  for file, source in sheets {
    expect is_caught(file, source + rule) and is_caught(file, rule + source)
  }
}

test "a change of layout or a comment needs no approval" {
  expect not is_caught("style.css", styles + `/* It's "wide". */ p { justify-content: end }`)
}

test "every way to show words is caught, anywhere in index.html" {
  addition = each(
    "Stop it",
    "&#83;&#84;",
    `<img alt='Stop it'>`,
    `<style>p::after { content: "Stop it" }</style>`,
    `<script>document.write("Stop it")</script>`,
  )

  for at in 0..=page.size {
    expect is_caught(
      "index.html",
      concat([page.bytes[..at], addition, page.bytes[at..]]).utf8_lossy(),
    )
  }
}

test "no words stay approved once the page has dropped them" {
  said = Set.of(phrases_in_page())
  expect approved_phrases().filter(it => not said.has(it)) == []
}

test "only the panel on medicines and a leaflet's own page use the list of medicines" {
  users = sources
    .filter(((file, _)) => file.ends_with(".stet"))
    .filter(((_, source)) => source.replace("Medicines", "").contains("Medicine"))
    .map(((file, _)) => Text(file))

  expect users == ["rules/leaflets.stet", "views/leaflet.stet", "views/medicines.stet"]
}
