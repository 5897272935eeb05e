fn outboxes_with(lines: [Text]) -> Outboxes {
  var outboxes = Outboxes()
  outboxes.open("hud")
  for line in lines { outboxes.send_to_hud(line) }
  outboxes
}

fn Outboxes.send_to_hud(edit self, line: Text) {
  var tx = Tx.for_test()
  @send(edit tx, "hud", Frozen.of(line))
}

fn Outboxes.take_from_hud(edit self, size: Size) -> Text {
  @take_batch("hud", size).bytes().utf8_lossy()
}

fn Outboxes.check_after(edit self, time: Duration) {
  _ = tasks.sleep(time)
  var tx = Tx.for_test()
  @cut_off_slow_mods(edit tx)
}

test "lines come out whole and in order" {
  var outboxes = outboxes_with(["one\n", "two\n", "three\n"])
  expect outboxes.take_from_hud(4) == "one\n"
  expect outboxes.has_lines("hud")
  expect outboxes.take_from_hud(100) == "two\nthree\n"
  expect not outboxes.has_lines("hud")
}

type Line = Text where 1 <= it.size <= 12
type BatchSize = Int where 1 <= it <= 20

test "batches of any size add up to the lines, and to whole ones if the mod is cut off" (
  lines: List<Line>,
  sizes: List<BatchSize>,
  is_cut_off: Bool,
) {
  var outboxes = outboxes_with(lines.map(line => copy line)), taken = List<u8>(), tx = Tx.for_test()
  for size in sizes {
    has_lines = outboxes.has_lines("hud")
    batch = outboxes.take_batch("hud", size)
    expect batch.bytes().size <= size and batch.bytes().is_empty() == not has_lines
    taken.extend(batch.bytes())
  }

  var wanted = ""
  for line in lines {
    if not is_cut_off or wanted.size < taken.size { wanted.add(line) }
  }

  if is_cut_off { outboxes.cut_off(edit tx, "hud") }
  while outboxes.has_lines("hud") { taken.extend(outboxes.take_batch("hud", 1 << 20).bytes()) }
  expect taken == wanted.bytes and outboxes.by_mod.at("hud").backlog == 0
}

test "a mod is cut off only if its backlog is both over 16 MiB and over 5 s old" {
  size = each(16 << 20, (16 << 20) + 1)
  lag = each(4s, 6s)
  var outboxes = outboxes_with(["x".repeat(size)])
  outboxes.check_after(lag)
  expect outboxes.is_cut_off("hud") == (size > 16 << 20 and lag > 5s)
}

test "what a mod has already read doesn't count toward its backlog" {
  var outboxes = outboxes_with(["x".repeat(17 << 20), "unread\n"])
  _ = outboxes.take_from_hud(17 << 20)
  outboxes.check_after(6s)
  outboxes.send_to_hud("next\n")
  expect outboxes.take_from_hud(100) == "unread\nnext\n"
}

test "a mod that has missed a line never gets a later one" {
  var outboxes = outboxes_with(["x".repeat(17 << 20)])
  outboxes.check_after(6s)
  outboxes.send_to_hud("later\n")
  expect outboxes.is_cut_off("hud") and not outboxes.has_lines("hud")
}

test "to free memory, mods are cut off from the furthest behind, down to 64 KiB" {
  var outboxes = Outboxes(), tx = Tx.for_test()
  mods: List<Name> = ["hud", "log", "map"]
  for at, size in [(64 << 10) + 1, 1 << 20, 64 << 10] {
    outboxes.open(mods[at])
    outboxes.send(edit tx, mods[at], Frozen.of("x".repeat(size)))
  }

  expect outboxes.furthest_behind() == "log"
  outboxes.cut_off(edit tx, "log")
  expect outboxes.furthest_behind() == "hud"
  outboxes.cut_off(edit tx, "hud")
  expect outboxes.furthest_behind() is none
  expect mods.filter(mod => outboxes.is_cut_off(mod)) == ["hud", "log"]
}

test "a mod is also behind if it has over 256 short lines unread" {
  count = each(256, 257)
  expect outboxes_with(List.filled(count, "ok\n")).is_behind("hud") == (count > 256)
}

test "a mod is no longer stuck once it takes another batch" {
  var outboxes = outboxes_with(["one\n", "two\n"])
  outboxes.mark_stuck("hud")
  expect outboxes.is_stuck("hud")
  _ = outboxes.take_from_hud(1)
  expect not outboxes.is_stuck("hud")
}
