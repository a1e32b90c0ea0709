<!doctype html>
<html lang="en">
<head>
  <meta charset="utf-8">
  <meta name="viewport" content="width=device-width, initial-scale=1">
  <title>The Bean in the Batter</title>
  <meta name="description" content="Swim a lucky bean through a baking cake, to the slice that your favorite will be served.">
  <meta name="theme-color" content="#1c0d08">
  <link rel="icon" href="/bean.svg">
  %SCRIPTS%
  %STYLES%
</head>
<body></body>
</html>
