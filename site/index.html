<!doctype html>
<html lang="en">
<head>
  <meta charset="utf-8">
  <meta name="viewport" content="width=device-width, initial-scale=1">
  <meta name="description" content="A rhythm game: turn fufu in the mortar, between the strokes of a pounder who follows your confidence.">
  <link rel="icon" href="/icon.svg">
  <title>Between the Pestle Strokes</title>
  %SCRIPTS%
  %STYLES%
</head>
<body></body>
</html>
