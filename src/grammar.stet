// A Style that has been checked, with its patterns ready for matching.
import ./pattern { LabelPattern }
import ./style { Style }

pub data Grammar {
  style: Style,

  // The patterns of each of the style's series.
  labels: List<List<LabelPattern>>,
}

pub fn Grammar.new(style: Style) -> Grammar {
  Grammar {
    style,
    labels: style.series.map(series => series.labels.map(text => LabelPattern.parse(text))),
  }
}
