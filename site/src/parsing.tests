import json
import ./figures { short }

pub fn parsed(text: Str) -> Easing { easing_in(tokens.of(text)) }

test "the easing is found in a declaration, whatever its case, comments and longer names" {
  text = each(
    "--ease-in: CUBIC-BEZIER(.34, 1.56, .64, 1); /* was ease 2s */",
    ".ease \{ animation: spring 1s cubic-bezier( 34e-2,/* x */+1.56 ,0.64,1.0 ) }",
    "background: linear-gradient(red, blue); $ease: var(--ease, cubic-bezier(.34,1.56,.64,1))",
    `easing: "cubic-bezier(.34, 1.56, .64, 1)", // not steps(4)`,
  )
  expect parsed(text) == :bezier(Bezier { x1: 0.34, y1: 1.56, x2: 0.64, y2: 1.0 })
}

test "the keywords are CSS's" {
  names = ["linear", "ease", "ease-in", "ease-out", "ease-in-out"]
  expect names.map(name => short(parsed(name).motion().progress_at(0.25), 4))
    == ["0.25", "0.4085", "0.0935", "0.3781", "0.1292"]
}

fn end_speeds(figures: Str) -> (F64, F64) {
  :bezier(found) = parsed("cubic-bezier({figures})") else panic("it's a Bézier")
  found.end_speeds()
}

test "a Bézier has its true speeds, even where a handle has no length" {
  upright = F64.infinity()
  expect end_speeds("0.25, -1, 0.5, 2") == (-4.0, -2.0)
  expect end_speeds("0, 0, 0.5, 1") == (2.0, 0.0) and end_speeds("0.5, 0, 1, 1") == (0.0, 2.0)
  expect end_speeds(each("0, 0, 0, 0", "0, 0, 1, 1", "1, 1, 1, 1")) == (1.0, 1.0)
  expect end_speeds("0, 0, 0, 1") == (upright, 0.0)
  expect end_speeds("-0, 1, 1, 2") == (upright, -upright)
}

test "text with no easing, several or steps is refused" {
  for text in ["", "opacity 200ms", "/* ease */", "--ease: 1", "ease-in-quad", "my-linear(0, 1)"] {
    expect parsed(text) fails ImportRefusal.no_easing
  }

  for text in ["ease, ease", "linear steps(2)", "linear(0, 1) spring(1, 100, 10)"] {
    expect parsed(text) fails ImportRefusal.several
  }

  for text in ["steps(4)", "step-start", "STEP-END"] {
    expect parsed(text) fails ImportRefusal.steps
  }
}

table Word    | spelling: Str {
  linear      | "linear"
  ease        | "ease"
  capitals    | "EASE"
  ease_in     | "ease-in"
  ease_out    | "Ease-Out"
  ease_in_out | "ease-in-out"
  step_start  | "step-start"
  step_end    | "step-end"
  other       | "bounce.out"
}

table Layout  | template: Str {
  declaration | "NAME: VALUE;"
  minified    | "NAME:VALUE;"
  property    | `{ NAME: "VALUE" }`
  json        | `{"NAME":"VALUE"}`
  quoted      | "'NAME': 'VALUE',"
  attribute   | `<Motion NAME="VALUE" />`
  assignment  | "const NAME /* curve */\n  = 'VALUE'"
  quoted_key  | `"NAME" = "VALUE"`
  choice      | `NAME: open ? "VALUE" : null,`
}

type Value = word(Word) | stops | array

fn Value.spelling(self) -> Str {
  match self {
    :word(word) => word.spelling
    :stops => "linear(0, 0.8, 1)"
    :array => "[0.34, 1.56, 0.64, 1]"
  }
}

data Setting { name: Word, layout: Layout, value: Value }

fn outcome(text: Str) -> Text {
  json.encode(parsed(text) catch refusal { return refusal.message() })
}

test "settings are read just as their values alone are, whatever they're named" (
  first: Setting,
  others: List<Setting>,
) {
  for settings in [[first][..], others[..]] {
    written = settings.map(
      it => it.layout.template
        .replace("NAME", it.name.spelling)
        .replace("VALUE", it.value.spelling())
    )
    expect outcome(written.join("\n"))
      == outcome(settings.map(it => it.value.spelling()).join(", "))
  }
}

test "however a design tool spells an easing in separate words, she's told the keywords" {
  name =
    each("ease in", "Ease Out", "EASE IN OUT", "Ease In-Out", "Ease in and out", "Ease Out Back")
  around = each("_", `"_"`, "Easing: _, 300ms", "_: 300ms", "_(0.3s)", "_.", "linear, _", "_ = 1")
  text = around.replace("_", name.replace(" ", each(" ", "\n  ", "\u{a0}", "/**/")))
  expect outcome(text).contains("ease-in, ease-out or ease-in-out")
}

test "ease is still itself beside any other word" {
  text =
    each("ease infinite", "ease outline", "ease in-view", "ease, in 1s", "in ease", "ease 1s out")
  expect parsed(text) == parsed("ease")
}

test "keyframes are refused, but only if their one easing is the keyword linear" {
  for text in ["linear;@KEYFRAMES a\{}", "@keyframes/**/a \{} .a \{ animation: a 1s Linear }"] {
    expect parsed(text) fails ImportRefusal.keyframes
  }

  for text in ["/* @keyframes */ linear", "linear // @keyframes", "@keyframes-2 keyframes linear"] {
    expect parsed(text) == parsed("linear")
  }

  for easing in ["ease-out", "linear(0, 1)", "cubic-bezier(0, 0, 1, 1)"] {
    expect parsed("{easing} @keyframes a \{}") == parsed(easing)
  }

  expect parsed("@keyframes a \{}") fails ImportRefusal.no_easing
  expect parsed("linear, ease @keyframes a \{}") fails ImportRefusal.several
}

test "an invalid easing is refused" {
  for rest in [
    "1.2, 0, 0.5, 1)", "0, 0, -0.1, 1)", "0, 0, 1)", "0 0 1 1)", "0, 0, 1, 1", "0, 0, 1, 1%)",
  ] {
    expect parsed("cubic-bezier({rest}") fails ImportRefusal.bad_bezier
  }

  for rest in [
    "()", "(1)", "(0, 1,)", "(0, 1", " (0, 1)", "(0, 5%, 1)", "(0, 1% 1 2%)", "(0, 1 1% 2% 3%)",
  ] {
    expect parsed("linear{rest}") fails ImportRefusal.bad_stops
  }

  for rest in ["1, 100, 0", "0, 100, 10", "1, -100, 10", "1, 100", "1, 100, 10, 0", "1, 1e999, 1"] {
    expect parsed("spring({rest})") fails ImportRefusal.bad_spring
  }
}

test "there can be 500 stops, even with two percentages each, but not 501" {
  list = List.filled_by(500, i => "0.5 {F64(2 * i + 1) / 11.0}% {F64(2 * i + 2) / 11.0}%").join(",")
  expect parsed("linear({list})") is :lines(found) and found.size == 1002
  expect parsed("linear({list}, 1)") fails ImportRefusal.too_many_stops
}

test "a spring has to fit Duration and a curve's points" {
  expect parsed("spring(1, 100, 1)") fails ImportRefusal.spring_takes(_)
  expect parsed("spring(1, 1e6, 2000)") fails ImportRefusal.spring_takes(_)
  expect parsed("spring(1, 1000, 3)") fails ImportRefusal.too_many_turns
  expect parsed("spring(1e-12, 1, 0.00709)") fails ImportRefusal.spring_takes(_)  // 49 ms
  expect parsed("spring(1e-12, 1, 0.0071)") is :spring(_)                         // 50 ms
  expect parsed("spring(1e-12, 1, 1.4476)") is :spring(_)                         // 10,000 ms
  expect parsed("spring(1e-12, 1, 1.4477)") fails ImportRefusal.spring_takes(_)   // 10,001 ms
}

test "absurd figures are refused, or give an easing that can be played and saved" {
  absurd = ["5e-324", "1e-300", "1e-9", "1", "10", "1e30", "1e300", "1.7e308", "1e999"]
  (a, b, c) = (each(absurd), each(absurd), each(absurd))
  for text in [
    "spring({a}, {b}, {c})",
    "linear(0 -{a}%, {b}, 1 {c}%)",
    "linear(0, {b} {a}%, 1 {c}%)",
    "cubic-bezier({a}, {b}, {c}, 1)",
  ] {
    found = parsed(text) catch _ { continue }
    expect found.motion().progress_at(0.5).is_finite()
    expect json.decode<Easing>(json.encode(found)) == found
  }
}
