// Assets are the things that need a license. One that's in a cut is an ingredient of that cut.
import json { Json }
import sql { Row }
import server/db { Tx }
import server/http { Created }
import server/row
import server/verbs { Verbs }
import ./access { Member }
import ./api { Added, Name }

pub fn add_routes(edit router: http.Router<Text>) { router.change("POST /assets", add_asset) }

type Kind = music | footage | lettering | voice | other
Kind is Json
Kind is Row

data NewAsset is Json { name: Name, kind: Kind }

fn add_asset(member: Member, edit tx: Tx, new: NewAsset) -> Created<Added> {
  Created(row.required(tx.execute_one<Added>("""
    insert into {access.assets(member)} (name, kind) values ({new.name}, {new.kind}) returning id
    """)))
}
