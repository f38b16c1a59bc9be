import ./chapters { chapters }

fn texts_of(chapter: Int, who: Partner) -> List<Text> {
  passages(chapters[chapter].story(chapters[chapter].solution), who).map(passage => passage.text)
}

test "Ada notices that she has the cheese twice" {
  expect texts_of(4, :ada)[1]
    .ends_with("Bought the cheese at the market. He gave me the cheese, and now I have it twice.")
  expect texts_of(4, :ada)[2] == "Went to the library to read up on cheese."
}

test "the middle one of three meetings is the same for both" {
  expect texts_of(5, :ada)
    .any(text => text.starts_with("Met Otto at the market. It was the 2nd time for us both."))
}

test "a paradox is flagged in both diaries" {
  story = chapters[2].story(chapters[2].start)
  for who in Partner.all {
    flagged = passages(story, who).filter(passage => passage.is_paradox)
    expect flagged.size == 2
    expect flagged[0].text.ends_with("gave me the ring, which nobody ever bought.")
    expect flagged[1].text.ends_with("would have it to give to me.")
  }
}

test "two who never meet still keep diaries" {
  lonely = passages(chapters[3].story(chapters[3].start), :otto)
  expect lonely.map(passage => passage.text) == [
    "Began my week at the station, with all of it ahead of me.",
    "Ended my week at the café. I keep feeling that I missed someone.",
  ]
}
