import ./samples { encoded }

fn pieces(feed: Str) -> List<Text> {
  stream = encoded(feed)
  var found = List<Text>(), start = 0
  while start < stream.size {
    end = piece_end(stream, start)
    found.push(feed[start..end])
    start = end
  }

  found
}

expect pieces("") == []
expect pieces("<a[b]c>\r\n<d[e]f>") == ["<a[b]c>", "\r\n", "<d[e]f>"]

test "either SOH or EOT is enough for a cut" {
  expect pieces("<a[b]c<d[e]f>") == ["<a[b]c", "<d[e]f>"]
  expect pieces("<a[b]c>d[e]f>") == ["<a[b]c>", "d[e]f>"]
}

test "a header isn't cut from its SOH, or in its source" {
  expect pieces("<byn0178 2 pol 195") == ["<byn0178 2 pol 195"]
  expect pieces("byn0178 2 pol 195") == ["byn0178 2 pol 195"]
}

test "a header with no SOH begins a piece, even in the middle of a line" {
  expect pieces("<a[It fell.byn0178 2 pol 195[b]>") == ["<a[It fell.", "byn0178 2 pol 195[b]>"]
  expect pieces("<a[It fellap178 2 pol 195[b]>") == ["<a[It fel", "lap178 2 pol 195[b]>"]
}
