import ./steps { picture }

test "each screen is sketched with its own look" {
  svg = picture("screen A\n Go -> open B\nscreen B\n look form")
  expect svg.split_text("class=\"screen\"").map(part => part.contains("class=\"field\""))
    == [false, false, true]
}

test "names can't break out of the markup" {
  svg = picture("kit </title><script>\nscreen <b> & \u{ffff}")
  expect not svg.contains("<script>") and svg.contains("&lt;b&gt; &amp; \u{fffd}")
}
