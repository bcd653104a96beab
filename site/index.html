<!doctype html>
<html lang="en">
<head>
  <meta charset="utf-8">
  <meta name="viewport" content="width=device-width, initial-scale=1">
  <title>Buyer and Workshop Tolerances</title>
  <meta name="description" content="Compare a buyer's inch drawing with a workshop's metric one, and see where tolerances add up.">
  <link rel="icon" href="icon.svg">
  %SCRIPTS%
  %STYLES%
</head>
<body></body>
</html>
