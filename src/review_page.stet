// The review's pages, and the order that they're in.
import ./show { RoundIndex, round_count }

pub type Page = summary | round(RoundIndex) | habit

pub const pages: List<Page> =
  [Page.summary] + List.filled_by(round_count, at => Page.round(at)) + [Page.habit]

fn Page.position(self) -> Int { pages.find(self) else panic("every page is listed") }

// The player sees them numbered from 1.
pub fn Page.number(self) -> Int { @position() + 1 }

// There's none before the first page, or after the last.
pub fn Page.previous(self) -> Page? { pages.get(@position() - 1) }
pub fn Page.next(self) -> Page? { pages.get(@position() + 1) }
