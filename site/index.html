<!doctype html>
<html lang="en">
<head>
  <meta charset="utf-8">
  <meta name="viewport" content="width=device-width, initial-scale=1">
  <meta name="description" content="Walk a drowned village, and find where each of your grandmother’s photographs was taken.">
  <title>The Village Comes Back</title>
  %SCRIPTS%
  %STYLES%
</head>
<body></body>
</html>
