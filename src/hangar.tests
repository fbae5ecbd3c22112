// Helpers for the tests that run the real server on a simulated network, disk and clock.
import server/scenarios { TestClient, as_user }
import ./main

pub fn with_server(scene: fn()) {
  scenarios.run(
    main.main,
    settings: [
      "LIBRARIAN_TOKENS=lena:token-of-lena-for-tests",
      "INSPECTOR_TOKENS=ivan:token-of-ivan-for-tests",
    ],
    scene,
  )
}

pub fn with_token(name: Str, token: Str) -> TestClient {
  as_user(name).with_header("authorization", "Bearer {token}")
}

pub fn librarian() -> TestClient { with_token("lena", "token-of-lena-for-tests") }
pub fn inspector() -> TestClient { with_token("ivan", "token-of-ivan-for-tests") }
