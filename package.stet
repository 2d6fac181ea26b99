stet 55 sha384:26ddffcae810c9e652173bd82c143449b901fbec22662ef3d37be99e9c436ea6b13803723d2f2c6d0cbd96cded67af8a

// All that this program may access. If its code needs more, stet check says what to add.
limits src/main.stet
  // The report goes beside the notebook, which may be in any folder.
  may edit anything
  only src/files may use files
  // Rounded numbers are only for showing, so nothing that calculates can ask for one.
  only src/page, src/panel, src/report may use src/rounding.stet, src/budget.stet
  // Nor can it get one through a module that shows them.
  only src/app, src/panel, src/view may use src/page.stet, src/panel.stet, src/report.stet
  only src/main, src/view may use src/app.stet, src/view.stet
