import server/scenarios { TestClient, anonymous, checkpoint }
import ./account { mailed_code, signed_in }
import ./main { play }
import ./people
import ./reset

with scenarios

// Loads the sample factory, and returns the admin.
pub fn with_sample() -> TestClient {
  admin = signed_in("admin")
  admin.send(Server.sample.load())
  admin
}

// Signs in as one of the sample's operators, in the way that README.md describes.
pub fn sample_operator(name: Str) -> TestClient {
  (admin, since) = (signed_in("admin"), checkpoint())
  person = sample_data.operators.first_where(it => it.email == "{name}@example.com")
    else panic("they aren't in the sample")
  admin.send(Server.people.invite(person.name, person.email, :operator))
  anonymous().send(Server.reset.set_password(mailed_code(name, since), "a-password"))
  signed_in(name)
}

test "the sample loads once, and one of its operators can be tried" {
  play(() => {
    expect with_sample().send(Server.sample.load()) fails e and e.message.contains("no stations")
    posts = sample_operator("ana.souza").send(Server.training.mine()).posts
    expect posts.map(post => "{post.station.name}: {post.progress.standing.name}")
      == ["Emulsion mixer: suspended", "Bottle filler: to_read", "Weighing booth: qualified"]
  })
}
