{
  "text: This isn't valid.": "Enter a pressure from 0.01 to 1000 barg, with at most two decimals."
}
