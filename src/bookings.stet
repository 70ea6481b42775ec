// A producer books a draft, and releases a booked campaign to make it a draft again.
import json { Json }
import server/db { Tx }
import server/http
import server/verbs { Verbs }
import ./access { Producer }
import ./api { Reason }
import ./campaigns { Status }
import ./races
import ./renewals
import ./schedule
import ./stakes

pub fn add_routes(edit router: http.Router<Text>) {
  router.with(api.large_change, group => group.change("POST /campaigns/:id/booking", book))
  router.change("DELETE /campaigns/:id/booking", release)
}

// A quote may have more renewals than an `api.Ids` holds.
data Booking is Json { renewal_ids: List<Int> = [] }

fn book(producer: Producer, edit tx: Tx, id: Int, booking: Booking) {
  campaign = campaigns.show_campaign(producer.caller, edit tx, id)
  renewal_ids = Set.of(booking.renewal_ids)
  if campaign.status is :booked {
    return renewals.buy_with_booking(edit tx, producer, renewal_ids)
  }

  races.guard_new_locks(edit tx, producer.caller, schedule.cuts_of(campaign.flights))

  // This comes before the purchase, since nobody can lose a day that only the purchase would give.
  at_stake = stakes.before_campaign_change(edit tx, producer.caller, id, campaign.flights)
  renewals.buy_with_booking(edit tx, producer, renewal_ids)
  set_status(edit tx, producer, id, :booked)
  at_stake.require_unharmed(edit tx, producer.caller)
}

fn release(producer: Producer, edit tx: Tx, id: Int, why: Reason) {
  campaigns.prepare_to_withdraw(edit tx, producer, id, why)
  set_status(edit tx, producer, id, :draft)
}

fn set_status(edit tx: Tx, producer: Producer, id: Int, status: Status) {
  tx.must_change(
    "update {access.campaigns_to_edit(producer)} set status = {status} where id = {id}"
  )
}
