// Starts the built server with COORDINATORS set but empty, which a scene can't do.
import json
import ./harness { ensure, join, start, stop }
import ./shapes { Band }

fn main() {
  var server = start(coordinators: "")
  cora = join("cora")
  band = json.encode(Band { links: [cora.link("ridge", 1, [1])] })
  ensure(cora.send("POST", "/bands", band).status == 403, "an empty setting approves nobody")
  stop(server)

  server = start()
  ensure(cora.send("POST", "/bands", band).status == 201, "no setting approves everybody")
  stop(server)
}
