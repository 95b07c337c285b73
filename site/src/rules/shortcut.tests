import ./counting { lengths_by_ants }
import ./levels { Level }

test "some shortcut does as well as any plan, and each has bridges that give its trail" (
  seed: u32,
) {
  set_time_limit(120s)
  branch = Branch { ..Level.wild.branch(seed), colony: 300 }
  found = shortcuts(branch)
  for ants, length in lengths_by_ants(branch, []) {
    expect found.any(shortcut => shortcut.ants <= ants and shortcut.length <= length)
  }

  for shortcut in found {
    expect shortcut.bridges.sum() == shortcut.ants
    expect shortest_trail(branch, shortcut.bridges).length <= shortcut.length
  }
}
