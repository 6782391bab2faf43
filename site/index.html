<!doctype html>
<html lang="en">
<head>
  <meta charset="utf-8">
  <meta name="viewport" content="width=device-width, initial-scale=1">
  <title>Trees That Shade the Sidewalk</title>
  <meta name="description" content="Street trees, ranked by the shade that they cast on your sidewalk at the hours when people walk there.">
  <link rel="icon" href="/icon.svg">
  %SCRIPTS%
  %STYLES%
</head>
<body></body>
</html>
