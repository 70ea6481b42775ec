// The studio that most tests start from: a song with a clock, a renewal, and two cuts that have it.
import server/scenarios { TestClient }
import ./studio { add_cut, add_scene, flight, months_from_first_use }

// It's licensed on television everywhere, for six months from first use, and the renewal gives its
// second six months for 1200. Short lists the song, and Hero has it in a scene within a scene.
pub data Song { asset: Int, license: Int, renewal: Int, short: Int, hero: Int }

pub fn second_six_months() -> Text { months_from_first_use(6, after: 6) }

// The body of the song's license, if it covered these assets.
pub fn license_body(asset_ids: [Int]) -> Text {
  studio.license_body(asset_ids, months_from_first_use(6), ["worldwide"])
}

pub fn add_song(pat: TestClient, buy_by: Str? = none) -> Song {
  (asset, ad) = (studio.add_asset(pat, "Song"), studio.add_ad(pat))
  license = studio.added(pat.post("/licenses", license_body([asset])))
  Song {
    asset,
    license,
    renewal: studio.add_renewal(pat, license, second_six_months(), "1200", buy_by),
    short: add_cut(pat, ad, [asset]),
    hero: add_cut(pat, ad, [], [add_scene(pat, [], [add_scene(pat, [asset])])]),
  }
}

// Lists another renewal for the same six months.
pub fn Song.add_offer(self, pat: TestClient, buy_by: Str? = none, price: Str = "1200") -> Int {
  studio.add_renewal(pat, @license, second_six_months(), price, buy_by)
}

// A voice that's on the song's license, and a cut that has nothing else.
pub data Promo { voice: Int, cut: Int }

pub fn Song.add_promo(self, pat: TestClient) -> Promo {
  voice = studio.add_asset(pat, "Voice", "voice")
  expect pat.put("/licenses/{@license}", license_body([@asset, voice])).status() == 204
  Promo { voice, cut: add_cut(pat, studio.add_ad(pat), [voice]) }
}

// Its last cleared day, supposing that it airs on 2090-01-01.
pub fn Promo.last_day(self, pat: TestClient) -> Text {
  pat.get("/cuts/{@cut}/windows?on=2090-01-01").text_at("usable.0.windows.0.to")
}

// ## Flights

// This is cleared alone. After the teaser, the song runs out at the end of October.
pub fn Song.autumn(self, to: Str = "2090-12-31") -> Text { flight(@hero, "2090-09-01", to) }
pub fn Song.teaser(self, to: Str = "2090-05-14") -> Text { flight(@short, "2090-05-01", to) }

// This lasts nine months, so it needs the renewal.
pub fn Song.launch(self) -> Text { flight(@short, "2090-04-01", "2090-12-31") }
