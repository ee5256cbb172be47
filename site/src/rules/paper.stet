// The town's three newspapers. The player edits the Bugle.
pub table Paper | title: Str    | editor: Str    | color: Literal {
  bugle         | "The Bugle"   | "You"          | "#2160c4"
  comet         | "The Comet"   | "Vesper Crake" | "#cc2f62"
  lantern       | "The Lantern" | "Ambrose Pell" | "#e0a010"
}

pub fn titles(papers: [Paper]) -> Text { papers.map(paper => paper.title).join(" and ") }
