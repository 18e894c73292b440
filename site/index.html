<!doctype html>
<html lang="en">
<head>
  <meta charset="utf-8">
  <meta name="viewport" content="width=device-width, initial-scale=1">
  <title>Wind in the Harbor</title>
  <meta name="description" content="Blow across a toy harbor until the water piles up, then let it slosh back under the boats.">
  %SCRIPTS%
  %STYLES%
</head>
<body></body>
</html>
