// The parts that the company uses.
import json { Json }
import server/db { Tx }
import server/http
import server/verbs { Verbs }
import ./access { Manager }
import ./fields { Code, Name }

pub fn add_routes(edit router: http.Router<Text>) { router.change("PUT /parts/:code", name_part) }

data Naming is Json { name: Name }

fn name_part(manager: Manager, edit tx: Tx, code: Code, naming: Naming) {
  tx.execute("""
    insert into {access.managed_parts(manager)} (code, name) values ({code}, {naming.name})
    on conflict (code) do update set name = excluded.name
    """)
}
