<!doctype html>
<html lang="en">
<head>
  <meta charset="utf-8">
  <meta name="viewport" content="width=device-width, initial-scale=1">
  <title>Knot or No Knot</title>
  <meta name="description" content="Look at a tangled earphone cord, and say whether pulling its ends will leave a knot.">
  <meta name="theme-color" content="#0b222d">
  <link rel="icon" href="/icon.svg">
  %SCRIPTS%
  %STYLES%
</head>
<body></body>
</html>
