// Notebooks that scenes on several subjects use.
import server/scenarios { TestClient }
import ./requests { accept, reject, upload }

pub const plain_bob = "Plain Bob | 6 | x16x16x16,12"

pub const tuesday = """
  # Tuesday
  Plain Bob | 6 | x16x16x16,12
  Slip | 6 | x16.16
  Cambridge | 6 | x36x14x12x36x14x55,12
  """

pub const tuesday_mended = """
  Cambridge | 6 | x36x14x12x36x14x56,12
  Slip | Minor | -1.1
  Plain Bob | Minor | -1-1-1,2
  """

// Returns the id of ann's notebook, in which line 2 is accepted and line 3 is rejected.
pub fn upload_and_review_tuesday(ann: TestClient, tess: TestClient) -> Text {
  id = upload(ann, tuesday).text_at("id")
  expect accept(tess, id, 2).status() == 201
  expect reject(tess, id, 3, reason: "Check line 3").status() == 200
  id
}
