import ./mixtures { in_cask, in_tank, new_make, rules }

test "a mixture is as old as its youngest component" {
  mixture = [in_cask("1990-01-01", "sherry"), in_cask("2015-03-02", "sherry")]
  expect find_youngest(mixture, 0) == 1
  expect best_label(mixture, rules(), 0) == Label { age: 11, final_cask: "sherry" }
  expect best_label(mixture, rules(), 1) == Label { age: 12, final_cask: "sherry" }
}

test "of components with the same age in years, the youngest has the fewest days" {
  expect find_youngest([in_cask("2014-06-01", "sherry"), in_cask("2015-01-01", "sherry")], 0) == 1
}

test "a component in steel becomes the youngest as the others age" {
  mixture = [in_tank("2015-01-01", "sherry"), in_cask("2016-01-01", "sherry")]
  expect find_youngest(mixture, 0) == 1 and find_youngest(mixture, 3650) == 0
  expect best_label(mixture, rules(), 3650)?.age == 12
}

test "nothing can be claimed while any component is under the minimum age" {
  young = each(new_make, in_cask("2024-03-02", "sherry"))
  expect best_label([in_cask("1990-01-01", "sherry"), young], rules(), 0) is none
}

test "a final cask type has to be shared by every component, for long enough" {
  sherried = in_cask("2010-01-01", "sherry")
  expect best_label([sherried, in_cask("2010-01-01", "bourbon")], rules(), 0)
    == Label { age: 17, final_cask: none }

  racked_today = in_cask("2010-01-01", "sherry", racked_on: "2027-03-01")
  expect best_label([sherried, racked_today], rules(), 179) == Label { age: 17, final_cask: none }
  expect best_label([sherried, racked_today], rules(), 180)?.final_cask == "sherry"
}
