test "trials 15 to 20 have remarks of their own, and all are shouted" {
  (occasion, number) = (each(Occasion.all), each(15..=20))
  for remark in choices(occasion, number) {
    expect remark == remark.upper_ascii()
    for earlier in 1..number {
      expect Occasion.all.all(other => not choices(other, earlier).has(remark))
    }
  }
}
