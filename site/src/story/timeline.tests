expect story_length == Chapter.all.size * chapter_length

expect passage_at(0) == Passage { from: :site, to: :finds, share: 0.0 }
expect passage_at(2375) == Passage { from: :thickness, to: :curve, share: 0.0 }
expect passage_at(2500) == Passage { from: :thickness, to: :curve, share: 0.2 }
expect passage_at(story_length).nearer() == :appendix

test "a thing shows in its own chapters, and in no others" (chapter: Chapter) {
  expected = if chapter is :curve | :edge { 1.0 } else { 0.0 }
  expect presence(chapter.arrival(), :curve, :edge) == expected
  expect presence(chapter.departure(), :curve, :edge) == expected
}

test "shards land one at a time, in their turns" {
  count = each(87..=99)
  for turn in 1..count { expect landing(turn - 1, count) < landing(turn, count) }
}

test "a second opinion is kept just while the appendix's chapter mark is lit" {
  for position in 0..=story_length {
    expect is_opinion_kept(position) == (passage_at(position).nearer() == :appendix)
  }
}
