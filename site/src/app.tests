import test_tabs { css, open_tab }

test "every case is drawn" with test_tabs { expect open_tab("/").count(css(".shell")) == 9 }
