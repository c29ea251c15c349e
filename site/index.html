<!doctype html>
<html lang="en">
<head>
  <meta charset="utf-8">
  <meta name="viewport" content="width=device-width, initial-scale=1">
  <title>Cake Cutting Rhythm Wheels</title>
  <meta name="description" content="Share a cake fairly, and hear the cuts as a drum pattern that thickens as guests arrive.">
  <link rel="icon" href="icon.svg">
  %SCRIPTS%
  %STYLES%
</head>
<body></body>
</html>
