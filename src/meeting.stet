// Ranks the offers that meet in a later week, to decide which one stays.
import big { Integer }
import ./definitions/worth
import ./plan as plans { Plan }
import ./proofs/which_offer_stays { better_to_accept_stays }
import ./sale as sales { Offer, Sale }
import ./standing { Standing, best_to_accept_first }

// Of any two of these offers, it's the later in the result that stays.
pub fn lowest_rank_first(plan: Plan, week: Size, offers: [Offer]) -> List<Offer> {
  claim is_permutation(result, offers)
  claim result.sorted((one, other) => worth.outranks(plan.sale, week, other, one))

  if not plan.sale.ranks_need_worths() {
    prove every one in offers {
      every other in offers {
        if one.buyer == other.buyer {
          worth.outranks(plan.sale, week, one, other)
            == worth.is_better_to_accept(plan.sale, week, one, other)
        }
      }
    } by {
      better_to_accept_stays(plan.sale, week, one, other)
    }

    return best_to_accept_first(plan, week, offers).reversed()
  }

  var entries = offers.map(offer => Contender {
    worth: plan.best(week, offer),
    standing: Standing(plan, week, offer),
  })

  prove entries.map(entry => entry.standing.offer) == offers
  entries.sort_with((one, other) => other.outranks(one))
  prove every entry in entries { entry.is_right(plan.sale, week) }
  entries.map(entry => entry.standing.offer)
}

// An offer that meets others, with the worth of making the better choice about it.
type Contender { worth: Integer, standing: Standing }

spec fn Contender.is_right(self, sale: Sale, week: Int) -> Bool {
  @standing.is_right(sale, week) and @worth.value() == worth.best(sale, week, @standing.offer)
}

fn Contender.outranks(self, other: Contender) -> Bool {
  by_worth = @worth.compare(other.worth)
  if by_worth != 0 { by_worth > 0 } else { @standing.is_better_to_accept(other.standing) }
}
