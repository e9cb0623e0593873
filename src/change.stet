// What a request changes in the deal, and why each review leaves its packet.
import ./deal { Deal, Review }
import ./requests { Request }
import ./round { Round }

// `noted` holds the reviews that had notes.
pub data Change { request: Request, was: Deal, noted: Set<Review>, now: Deal }

// Where several apply, a review leaves for the first.
pub type Reason =
  | moved     // `move` named it
  | unlisted  // its application is no longer listed
  | conflict
  | withdrew
  | surplus     // its application needs fewer readers
  | over_limit  // it doesn't fit beside those that its reader keeps
  | rebalanced

// Why this reader can't keep the application in any deal, or none if they can.
pub fn must_leave(round: Round, deal: Deal, reader: Str, application: Str) -> Reason? {
  claim if result is none { round.allows(reader, application) }

  if not round.applications.has(application) { return :unlisted }
  if not round.allows(reader, application) { return :conflict }
  if deal.withdrawn.has(reader) and not deal.has_finished(reader, application) { return :withdrew }
  none
}

// The review has to be one that this change takes away.
pub fn Change.reason_for(self, round: Round, review: Review) -> Reason {
  if @request is :move(_, _, _) { return :moved }
  if must_leave(round, @now, review.reader, review.application) is some(reason) { return reason }
  if @is_surplus(review) { return :surplus }
  if @would_fit(round, review) { :rebalanced } else { :over_limit }
}

// Whether its application keeps enough earlier readers whose claim to it was at least as good.
fn Change.is_surplus(self, review: Review) -> Bool {
  application = review.application
  staying = @now.panels[application].count((reader, progress) => {
    is_pinned = progress is :finished or @noted.has(Review { reader, application })
    @was.holds(reader, application) and (is_pinned or not @noted.has(review))
  })

  staying == @now.required
}

fn Change.would_fit(self, round: Round, review: Review) -> Bool {
  Review { reader, application } = review
  if round.readers[reader].limit is none { return true }

  kept = @now.packet(reader).filter(name => @was.holds(reader, name))
  round.has_room(kept.sum(name => round.applications[name].pages), reader, application)
}
