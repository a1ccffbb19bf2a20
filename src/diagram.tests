fn sheet(lines: Str) -> Text { svg(recipe.read("cloth 200 100\n{lines}\ndip 10m")) }

test "each line of folds has a panel, before those for the blocks and the opened cloth" {
  text = sheet("fold over left # twice\npleat 4 from top\nblock front circle 50%,50% 9")
  titles = text.lines().filter_map(line => line.strip_prefix(`<text class="title" y="10">`))
  expect titles.map(title => title.trim_suffix("</text>")) == [
    "1. fold over left",
    "2. pleat 4 from top",
    "3. blocks on the front",
    "4. no blocks on the back, seen through",
    "5. dip for 10m, and open",
  ]
  expect text.count("class='crease over'") == 3 and text.count("class='crease under'") == 1
  expect text.count("class='block'") == 1
  expect text.count("class='opened'") == 8
}

test "a crease is drawn across the cloth, with an arrow from its flap to where that lands" {
  text = sheet("fold under right")
  expect text.contains("<path class='crease under' d='M140,82 140,198'/>")
  expect text.contains("<path class='arrow under' d='M198,140Q140,169 82,140'/>")
}

expect [0s, 500ms, 90s, 10m, 2h, 2h + 5s].map(dip => time_text(dip))
  == ["0s", "500ms", "1m30s", "10m", "2h", "2h5s"]
