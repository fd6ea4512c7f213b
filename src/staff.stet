// The routes with which a manager adds and removes people.
import json
import server/http { Created, Reply, Request, Response, Staff }
import server/members
import server/password_reset
import server/verbs { Verbs }
import ./state { database }
import ./views

pub fn add_routes(edit router: http.Router<Text>) { router.write("POST /staff", invite) }

data NewHire is json.Json { email: Text }

// They choose their own password with a mailed code, so the manager never knows it.
fn invite(manager: Staff<Text>, request: Request, hire: NewHire) -> Response {
  database.write(request, manager, (_, tx) => {
    member = password_reset.invite(edit tx, hire.email, members.as_staff(manager), database)
    Created(views.of_member(member)).respond()
  })
}
