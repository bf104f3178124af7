<!doctype html>
<html lang="en">
<head>
  <meta charset="utf-8">
  <meta name="viewport" content="width=device-width, initial-scale=1">
  <meta name="description" content="Grows a chapter into mineral strands that show its rhythm, and lights up the places where it turns monotonous.">
  <meta name="color-scheme" content="dark">
  <link rel="icon" href="/icon.svg">
  <title>The Sentence Cave</title>
  %SCRIPTS%
  %STYLES%
</head>
<body></body>
</html>
