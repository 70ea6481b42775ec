// Reads cuts from the database, with all that's needed to clear them.
import json
import sql { Row }
import time { Date }
import server/db { Tx }
import ./access { Member }
import ./nesting
import ./rights/clearance { Cut, Ingredient }
import ./rights/grants { BookedStart, License, LicenseId, Price, Renewal }
import ./rights/markets { Medium }
import ./rights/terms { Term }
import ./schedule

data CutRow is Row { id: Int, ad_id: Int, name: Text, seconds: Int, asset_ids: List<Int> }

// Returns the cuts that exist, by id. It follows scenes within scenes, to any depth. If it's
// given a draft, their clocks are as they would be once that was booked.
pub fn load_cuts(
  edit tx: Tx,
  member: Member,
  ids: [Int],
  draft_id: Int? = none,
) -> Map<Int, Frozen<Cut>> {
  if ids.is_empty() { return Map() }

  rows = tx.all<CutRow>("""
    select cut.id, cut.ad_id, cut.name, cut.seconds,
      array_agg(distinct contained.asset_id order by contained.asset_id) as asset_ids
    from {nesting.assets_by_cut(member, ids)} contained
      join {access.cuts(member)} on cut.id = contained.tag
    group by cut.id, cut.ad_id, cut.name, cut.seconds
    order by cut.id
    """)

  asset_ids = Set.of(rows.flat_map(row => copy row.asset_ids))
  by_id = load_ingredients(edit tx, member, asset_ids, draft_id)
  Map.of(rows, row => {
    ingredients = row.asset_ids.map(id => by_id.get(id) else panic("a listed asset exists"))
    cut = Cut { id: row.id, ad_id: row.ad_id, name: row.name, seconds: row.seconds, ingredients }
    (row.id, Frozen.of(cut))
  })
}

// Returns these cuts, and all the others of the same ads.
pub fn load_with_alternates(
  edit tx: Tx,
  member: Member,
  ids: [Int],
  draft_id: Int?,
) -> Map<Int, Frozen<Cut>> {
  of_same_ads = tx.all<Int>("""
    select id from {access.cuts(member)}
    where ad_id in (select asked.ad_id from {access.cuts(member)} asked where asked.id = any({ids}))
    """)
  load_cuts(edit tx, member, of_same_ads, draft_id)
}

data AssetRow is Row { id: Int, name: Text, license_ids: List<LicenseId> }

// Returns the assets that exist, by id.
pub fn load_ingredients(
  edit tx: Tx,
  member: Member,
  ids: Set<Int>,
  draft_id: Int?,
) -> Map<Int, Frozen<Ingredient>> {
  rows = tx.all<AssetRow>("""
    select id, name,
      array(select license_id from {access.license_assets(member)} link
        where link.asset_id = asset.id order by license_id) as license_ids
    from {access.assets(member)} where id = any({ids})
    """)

  license_ids = Set.of(rows.flat_map(row => copy row.license_ids))
  by_id = load_licenses(edit tx, member, license_ids, draft_id)
  Map.of(rows, row => {
    licenses = row.license_ids.map(id => by_id.get(id) else panic("a listed license exists"))
    (row.id, Frozen.of(Ingredient { id: row.id, name: row.name, licenses }))
  })
}

data LicenseRow is Row {
  id: LicenseId,
  name: Text,
  territories: Set<Text>,
  media: List<Medium>,
  term: json.AsText<Term>,
}

data RenewalRow is Row {
  id: Int,
  license_id: LicenseId,
  term: json.AsText<Term>,
  price: Price,
  buy_by: Date?,
  is_bought: Bool,
  read_at: Moment,
}

// `now()` is the same throughout a transaction, so no offer ends partway through a check.
fn renewal_rows(member: Member) -> sql.Rows<RenewalRow> {
  "select *, now() as read_at from {access.renewals(member)}"
}

fn RenewalRow.renewal(self) -> Renewal {
  Renewal {
    id: @id,
    term: @term.value,
    price: @price,
    is_bought: @is_bought,
    buy_by: @buy_by,
    has_offer_ended: grants.has_offer_ended(@buy_by, @read_at),
  }
}

// Returns the renewals that exist, in no order.
pub fn load_renewals(edit tx: Tx, member: Member, ids: Set<Int>) -> List<Renewal> {
  rows = tx.all<RenewalRow>("select * from {renewal_rows(member)} where id = any({ids})")
  rows.map(row => row.renewal())
}

fn load_licenses(
  edit tx: Tx,
  member: Member,
  ids: Set<LicenseId>,
  draft_id: Int?,
) -> Map<LicenseId, Frozen<License>> {
  rows = tx.all<LicenseRow>("select * from {access.licenses(member)} where id = any({ids})")
  var licenses = Map<LicenseId, License>()
  for row in take rows {
    LicenseRow { id, name, territories, media, term } = take row
    licenses[id] = License { id, name, territories, media, term: term.value }
  }

  for row in tx.all<RenewalRow>(
    "select * from {renewal_rows(member)} where license_id = any({ids}) order by id"
  ) {
    edit license = licenses.get(row.license_id) else panic("it was asked for")
    license.renewals.push(row.renewal())
  }

  with_clocks = licenses.filter_map((id, license) => if license.has_clock() { id } else { none })
  for row in first_uses(edit tx, member, with_clocks, draft_id) {
    edit license = licenses.get(row.license_id) else panic("it was asked for")
    license.first_aired = row.aired?.day_number()
    license.first_booked = row.booked.map(day => BookedStart {
      day: day.day_number(),
      campaign_id: row.campaign_id else panic("a flight is in a campaign"),
    })
  }

  Map.of(licenses.into_list(), ((id, license)) => (id, Frozen.of(license)))
}

data FirstUse is Row { license_id: LicenseId, aired: Date?, booked: Date?, campaign_id: Int? }

// This goes up from all of a license's assets, through any scenes, to every cut that contains one.
// So it counts cuts and assets that the question isn't about.
fn first_uses(edit tx: Tx, member: Member, ids: [LicenseId], draft_id: Int?) -> List<FirstUse> {
  // The least `rank` has the earliest day, and then the lowest campaign. That spares a sort of what
  // may be millions of rows.
  tx.all<FirstUse>("""
    with used as (
      select tag as license_id, timeline_id from {nesting.timelines_by_license(member, ids)}),
    earliest as materialized (
      select cut.id as timeline_id, soonest.first_day as booked, soonest.rank,
        (select min(day) from {access.airings(member)} where cut_id = cut.id) as aired
      from {access.cuts(member)} left join lateral (
        select first_day, array[first_day - date '0001-01-01', campaign_id] as rank
        from {schedule.booked_flights(member, draft_id)}
        where cut_id = cut.id order by first_day, campaign_id limit 1) soonest on true
      where cut.id in (select timeline_id from used))
    select license_id, min(aired) as aired, min(booked) as booked, (min(rank))[2] as campaign_id
    from used join earliest using (timeline_id) group by license_id
    """)
}
