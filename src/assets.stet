// Assets are the things that need a license. One that's in a cut is an ingredient of that cut.
import json { Json }
import sql { Row }
import server/db { Page, Tx }
import server/http { Created }
import server/row
import server/verbs { Verbs }
import ./access { Member }
import ./api { Added, Name, Paging }

pub fn add_routes(edit router: http.Router<Text>) {
  router.change("POST /assets", add_asset)
  router.read("GET /assets", list_assets)
}

type Kind = music | footage | lettering | voice | other
Kind is Json
Kind is Row

data NewAsset is Json { name: Name, kind: Kind }
data Asset is Json, Row { id: Int, name: Text, kind: Kind }

fn add_asset(member: Member, edit tx: Tx, new: NewAsset) -> Created<Added> {
  Created(row.required(tx.execute_one<Added>("""
    insert into {access.assets(member)} (name, kind) values ({new.name}, {new.kind}) returning id
    """)))
}

fn list_assets(member: Member, paging: Paging) -> Page<Asset> {
  db.page<Asset>(access.assets(member), "id", paging.page())
}

pub fn require_known(edit tx: Tx, member: Member, ids: Set<Int>) {
  known = tx.all<Int>("select id from {access.assets(member)} where id = any({ids})")
  api.require_found("asset_ids", ids, known)
}
