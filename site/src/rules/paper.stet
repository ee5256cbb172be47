// The town's three newspapers. The player edits the Bugle.
pub table Paper | title: Str    | editor: Str {
  bugle         | "The Bugle"   | "You"
  comet         | "The Comet"   | "Vesper Crake"
  lantern       | "The Lantern" | "Ambrose Pell"
}
