import system { FakeLog, FakeStdout }

test "the demo prints its phrases" {
  var stdout = FakeStdout.new()
  code = with Console = edit stdout, Log = FakeLog.new() { main() }
  expect code == 0
  expect stdout.out.utf8_lossy() == """
    Open Monday through Thursday and Saturday.
    Lunch is soup or salad, and bread.
    We ship to Paris, Texas; Rome, Georgia; and Boston.
    Vienen Ana, Luz e Inés.
    In 60 columns: Bartholomew, Cornelia, Ann, Dmitri, Evangeline, and Flo
    In 45 columns: Bartholomew, Ann, Flo, and three others
      hidden: Cornelia, Dmitri, and Evangeline
    In 30 columns: Ann, Flo, and four others
      hidden: Bartholomew, Cornelia, Dmitri, and Evangeline
    In 20 columns: Ann and five others
      hidden: Bartholomew, Cornelia, Dmitri, Evangeline, and Flo

    """
}
