// The inputs and replies that several routes share.
import json { Json }
import sql { Row }

pub type Name = Text where 1 <= it.char_count() <= 200

pub data Added is Json, Row { id: Int }
