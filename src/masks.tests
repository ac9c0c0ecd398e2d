expect fits("@@-###", "AB-123") and fits("**", "A1") and fits("№ #", "№ 7")

test "a near miss doesn't fit" {
  expect not fits(
    "@@-###",
    each("", "AB-12", "AB-1234", "ab-123", "A1-123", "AB 123", "AB-12C", "É-123"),
  )
}

expect series_of("DE-##/###") == "DE-#/#"
expect series_of("##№№00#") == "#№№00#"

expect fill("DE-##/##", 7) == "DE-00/07"
expect fill("№#", 9) == "№9"
expect fill("№#", 10) is none

test "numbers fit their mask, and two serials never share one" (a: u16, b: u16, affix: Text) {
  mask = NumberMask.of("{affix}###{affix}##") else return
  number = fill(mask, a) else panic("five digits hold any u16")
  expect fits(mask, number)
  expect (fill(mask, b) == number) == (a == b)
}
