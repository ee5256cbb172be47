// The town's three newspapers.
pub table Paper | title: Str    | mid_sentence: Str | color: Literal {
  bugle         | "The Bugle"   | "the Bugle"       | "#2160c4"
  comet         | "The Comet"   | "the Comet"       | "#cc2f62"
  lantern       | "The Lantern" | "the Lantern"     | "#e0a010"
}

pub fn titles(papers: [Paper]) -> Text { papers.map(paper => paper.title).join(" and ") }
