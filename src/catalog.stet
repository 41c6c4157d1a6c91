// The parts that the company uses.
import json { Json }
import server/db { Tx }
import server/http { SignedIn }
import server/verbs { Verbs }
import ./access
import ./fields { Code, Name }

pub fn add_routes(edit router: http.Router<Text>) { router.change("PUT /parts/:code", name_part) }

data Naming is Json { name: Name }

fn name_part(caller: SignedIn<Text>, edit tx: Tx, code: Code, naming: Naming) {
  tx.execute("""
    insert into {access.managed_parts(caller)} (code, name) values ({code}, {naming.name})
    on conflict (code) do update set name = excluded.name
    """)
}
