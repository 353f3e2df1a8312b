import codec
import json
import sha256
import ./presets { Preset }
import ./samples { Sample, scattered }
import ./stop { Stop, Tolerance }

// Reads a number exactly, in units of one of its decimal places.
fn units(text: Str, places: Int) -> Int {
  (whole, fraction) = text.cut('.')
  "{whole}{(fraction else "").pad_end(places, fill: '0')}".to_int()
    else panic("{text} isn't a number")
}

// Reads each line that has just two numbers.
fn read_back(format: Format, code: Str) -> List<Stop> {
  var found = List<Stop>()
  for line in code.lines() {
    var bare: Text = line
    for mark in ["%", ",", "[", "]"] { bare = bare.replace(mark, "") }

    [a, b] = bare.split(' ').list().filter(word => word.to_float() is not none) else continue
    found.push(match format {
      :css => Stop { time: units(b, 4), progress: units(a, 4) }
      :keyframes => Stop { time: units(a, 4), progress: units(b, 2) }
      :json => Stop { time: units(a, 6), progress: units(b, 4) }
    })
  }

  found
}

test "every format gives the stops exactly" (sample: Sample, tolerance: Tolerance) {
  stops = Stops.following(sample.curve(), tolerance, round_figures: each(false, true))
  for format in Format.all {
    expect read_back(format, format.write(stops, 800)) == stops.list
  }

  css = Format.css.write(stops, 800)
  expect css.contains("linear(\n    0 0%,") and css.contains(",\n    1 100%\n  );")
  expect json.parse(Format.json.write(stops, 800)).at("duration").int() == 800
}

// The digest was taken before there were round figures.
test "the usual export is just as it was, for 30 curves at six tolerances" {
  shapes = Preset.all.map(preset => preset.curve()) + List.filled_by(23, i => scattered(i + 2, 0))
  var code = ""
  for shape in shapes {
    for tolerance in [1, 4, 5, 10, 23, 50] {
      stops = Stops.following(shape, tolerance)
      for format in Format.all { code.add(format.write(stops, 800)) }
    }
  }

  expect codec.hex(sha256.sha256(code))
    == "9df35bcfd1ad75a15e2b648733634f43257b0da2d71d8ab92d8be23f94832a15"
}
