// The administrator's routes, which say who is an agent and who is a claims handler.
import error
import json { Json }
import server/http { Request, Response, Staff }
import server/verbs { Verbs }
import ./state { database, Job }

pub fn add_routes(edit router: http.Router<Text>) {
  router.write("PUT /staff/:name", appoint)
  router.write("DELETE /staff/:name", dismiss)
}

data Appointment is Json { job: Job }

fn appoint(admin: Staff<Text>, request: Request, name: Str, appointment: Appointment) -> Response {
  database.write(request, admin, (state, tx) => {
    id = error.found(tx.members.by_name(name)).id
    state.staff.put(id, appointment.job)
    tx.withhold_stored_responses(id)  // They may have had the other job.
    http.empty(204)
  })
}

fn dismiss(admin: Staff<Text>, request: Request, name: Str) -> Response {
  database.write(request, admin, (state, tx) => {
    id = error.found(tx.members.by_name(name)).id
    state.staff.remove(id)
    tx.withhold_stored_responses(id)
    http.empty(204)
  })
}
