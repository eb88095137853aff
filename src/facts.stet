// What the saved rows say, in the words that claims use. None of this is built, and none of it
// calls the code that it judges, so don't merge the two. `id` is always the ballot's.
import server/private_rows { Private }
import ../share/methods { Method }
import ./state { State }

spec fn inside<T: Copy + Owned>(row: Private<T>) -> T? { row.read(private_rows.read_as(row.owner)) }

// ## Votes

// How many of the votes that are saved under this ballot approve the method.
pub spec fn approvals(db: State, id: Str, method: Method) -> Int {
  papers = db.votes.entries().filter(((key, _)) => key.0 == id)
  papers.count(((_, paper)) => inside(paper) is some(it) and it.vote.get(method))
}

pub spec fn has_everyone_voted(db: State, id: Str) -> Bool {
  every grower_id: Text {
    if db.needs.row((id, grower_id)) is not none { db.votes.row((id, grower_id)) is not none }
  }
}
