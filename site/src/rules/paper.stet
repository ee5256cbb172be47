// The town's three newspapers. `editor` is who the computer plays as, or the one person who plays
// alone.
pub table Paper | title: Str    | mid_sentence: Str | editor: Str    | color: Literal {
  bugle         | "The Bugle"   | "the Bugle"       | "You"          | "#2160c4"
  comet         | "The Comet"   | "the Comet"       | "Vesper Crake" | "#cc2f62"
  lantern       | "The Lantern" | "the Lantern"     | "Ambrose Pell" | "#e0a010"
}

pub fn titles(papers: [Paper]) -> Text { papers.map(paper => paper.title).join(" and ") }
