<!doctype html>
<html lang="en">
<head>
  <meta charset="utf-8">
  <meta name="viewport" content="width=device-width, initial-scale=1">
  <title>The Rain and the Dry</title>
  <meta name="description" content="Play rain cards northward, and read the bleeding ink to tell real land from mirages.">
  <link rel="icon" href="/drop.svg">
  %SCRIPTS%
  %STYLES%
</head>
<body></body>
</html>
