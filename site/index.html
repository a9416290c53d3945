<!doctype html>
<html lang="en">
<head>
  <meta charset="utf-8">
  <meta name="viewport" content="width=device-width, initial-scale=1">
  <meta name="description" content="A puzzle of walls, ditches and stiles, where one highland is a different set of rooms for every animal.">
  <link rel="icon" href="/icon.svg">
  <title>Walls With Small Doors</title>
  %SCRIPTS%
  %STYLES%
</head>
<body></body>
</html>
