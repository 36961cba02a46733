import ../testing/specimens { birds_like }

test "with badges, each bird has a feature that no other has" (looks: [Look; 12]) {
  birds = with_badges(birds_like(looks))
  for bird in birds {
    expect bird.look.features().any(feature => birds.count(other => other.look.has(feature)) == 1)
  }
}
