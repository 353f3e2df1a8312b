// Writes stops as code. Each format has enough decimal places to give a stop exactly.
import ./duration { Milliseconds }
import ./figures { percent, short }
import ./spot { Spot }
import ./stops { Stops }

pub table Format | label: Str  | file_name: Str {
  css            | "CSS"       | "easing.css"
  keyframes      | "Keyframes" | "keyframes.css"
  json           | "JSON"      | "easing.json"
}

pub fn Format.write(self, stops: Stops, duration: Milliseconds) -> Text {
  match self {
    :css => as_css(stops.spots(), duration)
    :keyframes => as_keyframes(stops.spots(), duration)
    :json => as_json(stops.spots(), duration)
  }
}

fn as_css(spots: [Spot], duration: Milliseconds) -> Text {
  lines = spots.map(spot => "{short(spot.progress, 4)} {percent(spot.time, places: 4)}")
  """
    :root \{
      --duration: {duration}ms;
      --easing: linear(
        {lines.join(",\n    ")}
      );
    }
    """
}

fn as_keyframes(spots: [Spot], duration: Milliseconds) -> Text {
  lines = spots.map(
    spot => "{percent(spot.time, places: 4)} \{ translate: {percent(spot.progress, places: 2)} }"
  )
  """
    .slide \{
      animation: slide {duration}ms
        linear both;
    }

    @keyframes slide \{
      {lines.join("\n  ")}
    }
    """
}

fn as_json(spots: [Spot], duration: Milliseconds) -> Text {
  lines = spots.map(spot => "[{short(spot.time, 6)}, {short(spot.progress, 4)}]")
  """
    \{
      "duration": {duration},
      "stops": [
        {lines.join(",\n    ")}
      ]
    }
    """
}
