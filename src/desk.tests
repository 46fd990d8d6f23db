import test_tabs { css }
import server/scenarios
import ./main { play }
import ./programme { programme }

test "each desk has its owner's items, with the most pressing first" with scenarios, test_tabs {
  play(() => {
    (_, _, bruno, chloe, etienne) = programme()
    hers = chloe.open("/desk")
    expect hers.texts(css("#to-review .code")) == ["TC-101", "LLR-21"]
    expect hers.texts(css("#last-reviewer .code")) == ["HLR-9", "TC-101"]
    expect hers.texts(css(".count")) == ["2", "2", "0"]

    his = bruno.open("/desk")
    expect his.texts(css("#to-review .code")) == ["TC-102"]
    expect his.is_visible("No item depends on you alone.")
    expect his.texts(css("#contributions .code")) == ["HLR-9"]

    etienne.sign_on("TC-102")
    bruno.object("TC-102")
    expect etienne.open("/desk").texts(css("#contributions .code")) == ["TC-102", "HLR-10"]
  })
}
