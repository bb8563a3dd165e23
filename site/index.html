<!doctype html>
<html lang="en">
<head>
  <meta charset="utf-8">
  <meta name="viewport" content="width=device-width, initial-scale=1">
  <title>Blackout Run Sheet</title>
  <meta name="description" content="Turns a load-shedding table and its notices into a generator run sheet.">
  %SCRIPTS%
  %STYLES%
</head>
<body></body>
</html>
