// Records go by these names, so if one changed, its job would be released again after an upgrade.
test "a job's name in the shop stays as it has been" {
  expect name_for("acme/spring/my flyer.job") == "acme_spring_my-flyer-cefcfa660120"
}
