// Shows the atlas.
import unicode
import ./atlas { Port, sailing_days }

const columns_per_day = 4

pub fn map() -> Text {
  var lines = List<Text>()
  for y in 0..10 {
    var line = ""
    for place in Port.all.filter(it => it.y == y).sorted_by(it => it.x) {
      mark = if place == atlas.home { "@" } else { "*" }
      line = "{line.pad_end(2 + place.x * columns_per_day)}{mark} {place.title}"
    }

    lines.push(line)
  }

  lines.join("\n")
}

pub fn trades(from: Port) -> Text {
  var rows: List<List<Text>> = [["Port", "Days from {from.title}", "Makes", "Wants"]]
  for to in Port.all.sorted_by(it => sailing_days(from, it)) {
    wanted = "{to.wants}, {to.also_wants}"
    rows.push([to.title, "{sailing_days(from, to)}", to.makes.name, wanted])
  }

  unicode.format_table(rows, [:left, :right]).trim_end()
}
