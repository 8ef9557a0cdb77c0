<!doctype html>
<html lang="en">
<head>
  <meta charset="utf-8">
  <meta name="viewport" content="width=device-width, initial-scale=1">
  <title>Anansi Counts Every Word</title>
  <meta name="description" content="A card game of stories and arithmetic. Every word lowers a story one knot, and whoever lands it exactly keeps it.">
  <link rel="icon" href="/icon.svg">
  %SCRIPTS%
  %STYLES%
</head>
<body></body>
</html>
