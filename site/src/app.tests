import test_tabs { css, open_tab }

test "the page draws a dozen birds" with test_tabs { expect open_tab("/").count(css("svg")) == 12 }
