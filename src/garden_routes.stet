// The routes for looking after your own garden.
import json { Json }
import server/http { Request, SignedIn }
import server/verbs { Verbs }
import ./garden { Garden }
import ./state { database }

pub fn add_routes(edit router: http.Router<Text>) { router.read("GET /garden", show_own) }

data OwnGarden is Json { name: Text, lettuces: Int, seeds: Int }

fn own_view(own: Garden) -> OwnGarden {
  OwnGarden { name: own.name, lettuces: own.lettuces, seeds: own.seeds }
}

fn show_own(caller: SignedIn<Text>, request: Request) -> OwnGarden {
  database.read(request, state => own_view(state.garden_of(caller.id)))
}
