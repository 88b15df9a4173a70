It was late in the afternoon when the train stopped at the little station, and there was no one on the platform to meet her. Mary put down her bag and looked about. She had been told that her uncle would be waiting with the car, but the road was empty, and the only sound was the wind in the trees on the other side of the line.
"Are you looking for someone?" asked a voice behind her.
She turned round quickly. An old man was standing at the door of the office, with a cup of tea in one hand and a newspaper in the other.
"Yes, I am," she said. "Do you know Mr. Brown? He lives in the white house at the top of the hill."
"Everybody knows him," said the old man, "and nobody has ever known him to be on time. You had better come in and sit by the fire. It's going to rain."
"Thank you very much, but I think I would rather walk. Is it far?"
"About three miles, if you go through the village. There is a shorter way across the fields, but I wouldn't try it in the dark."
She thanked him again and set off. For the first half hour she was quite happy, for she had been sitting still since early that morning, and it was good to be out in the open air. Then the light began to fail. The clouds came down over the mountains, the birds stopped singing, and before long she could hardly see her own feet. She wished that she had taken his advice. What would her mother say if she could see her now? She was just beginning to wonder whether she ought to go back when she heard a dog bark, and saw a small yellow window shining in the distance.
The woman who opened the door did not seem at all surprised. "You must be tired, my dear," she said with a smile. "Take off those wet things, and I'll find you something to eat. We've been expecting you for hours."
"But how did you know who I was?" cried Mary.
"Why, you have your father's eyes. I should have known you anywhere."

Once upon a time there was a king who had three daughters, and the youngest was so beautiful that people came from all over the world to look at her. Near the castle lay a great forest, and in the middle of the forest, under an ancient tree, there was a deep well. Every evening the princess went there alone to watch the sun go down. One day, as she was leaning over the water, the gold ring that her grandmother had given her slipped from her finger and sank out of sight. She sat down on the grass and wept as though her heart would break.
"What is the matter?" said a fox, who happened to be passing. "Perhaps I can help you."
"I don't believe that anyone can," she answered, and she told him the whole story.
The fox thought for a moment. "If I bring it back, will you promise to give me whatever I ask for?"
"Oh, yes! Anything you like!" But as soon as she had the ring she ran home, and forgot all about him until the next night, when there came a knock at the gate. The king was very angry when he understood what she had done. "A promise must be kept," he told her, "whether it is made to a prince or to a beggar." So the fox was brought into the hall, and he asked for nothing more than a warm place to sleep through the winter. In time they became the best of friends, and they all lived happily ever after.

Language is one of the most remarkable things that human beings have ever made. A child of five, who cannot yet read or write, already knows several thousand words, and can put them together into sentences that have never been spoken before. Nobody teaches her the rules. She learns them by listening to the people around her, and by making mistakes. When she goes to school, she discovers that the same words can be written down, and that each letter of the alphabet stands for a sound. In English, however, the connection between sound and spelling is not always simple. There are many reasons for this, and most of them have to do with the history of the country. Over the centuries the language has borrowed from French, Latin, Greek and many others, while its pronunciation has continued to change.
A good reader does not look at every letter on the page. Instead, the mind runs ahead of the eye, and makes a guess about what is coming next. This is why we can understand a friend in a noisy room, and also why it is so difficult to find the errors in our own work. Some parts of a sentence carry a great deal of information, and others almost none. The beginning of a word is usually harder to predict than the end. If you ask a class of students to try the experiment for themselves, they will probably be right more than half of the time. The important question is not only how often they are wrong, but where, because that is where the writer has something new to tell us.

Dear John,
I am sorry that it has taken me so long to answer your letter. We have all been very busy since we moved, and I haven't had a minute to myself. The new house is smaller than the old one, but it has a large garden, and from my bedroom I can just see the sea. The children love it here. They spend the whole day on the beach, and come home at six o'clock as hungry as wolves. Next week they start school, which will give me a chance to finish painting the kitchen. How are your brother and sister? I hope that they are both feeling better. Please give them my love, and tell them that we're looking forward to seeing you all in the summer. There's plenty of room, so you can stay for as long as you want. Let me know which day you will arrive, and don't forget to bring a coat!
With best wishes,
Elizabeth

The city stands at the mouth of a wide river, and for more than four hundred years it has been the centre of trade for the whole of the north. In 1750 it had a population of only 9,000; a century later there were nearly ten times as many. Most of those who came were poor men and women from the surrounding farms, who hoped to find work in the factories or on the ships. Their lives were hard. Families of seven or eight often shared a single room, without clean water or fresh air, and disease was common. Although the government was slow to act, public opinion gradually forced it to do so. New laws were passed, streets were built, and education was provided for every boy and girl. Today very little of the old town remains, except for the church, the market and a few narrow lanes behind the harbour. Yet it is still possible, on a quiet Sunday morning, to imagine how it must have been.

All living things need energy in order to grow. Plants get theirs directly from the light of the sun, which they use to turn water and air into food. Animals are not able to do this, and therefore they depend on plants, or on other animals that have eaten them. In the same way, each part of nature is joined to the rest, so that a small change in one place may have a serious effect somewhere else. For example, when the weather is unusually cold in the spring, the flowers open later, there are fewer insects, and many young birds do not survive. Scientists who study these problems must observe carefully, measure what they can, and compare their results with those of others. An idea may be interesting, and even beautiful, but if it does not agree with the facts then it has to be given up. That is the difference between knowledge and belief.

I remember very well the first time that I saw the captain. I was then about twelve years old, and had never been more than a day's journey from the place where I was born. He was a tall, thin, silent man, with grey hair and a face as brown as leather, and he walked into our shop as if it belonged to him. My father, who was afraid of nothing, stood up at once and took off his hat. They talked together for some time in low voices. I could not hear what they were saying, though I tried hard enough; but I noticed that my father's hands were shaking, and that he glanced at me once or twice with an expression which I had never seen before.
"Well, boy," said the stranger at last, "how would you like to go to sea?"
I did not know what to say. It had always been my dream, and now that it was offered to me I felt only a strong desire to run upstairs and hide under the bed.
"He'll do as he is told, sir," replied my father.
"No, he shall choose for himself. I want no one on board against his will. Come, what's your name?"
"Tom, sir."
"Then think it over, Tom, and give me your answer tomorrow."
That night I lay awake, listening to the clock. I thought of everything I should have to leave behind, and of all the strange countries I had read about in books. When morning came I had made up my mind. I have often been asked whether I was ever sorry, and the truth is that I was, many times; but if I had my life to live over again, I am certain that I should do exactly the same.

“I can’t think why you didn’t tell me,” said Miss Grey, when the others had left the room.
“Because I was ashamed, I suppose. And besides, there was nothing that you could have done.”
“That isn’t the point. I thought we were friends.”
He made no reply, but went over to the window and stood there with his back to her. Outside, the snow was falling softly on the black branches. It seemed to her that he had suddenly become much older. She had known him for twenty years, and had always considered him a person of excellent character and good sense — rather proud perhaps, and too fond of his own opinion — but incapable of being unkind. Was it possible that she had been mistaken? A man may lose his money, his position and even his good name, and still deserve to be loved. It is a great deal harder to forgive him for not having trusted us.
“What are you going to do now?” she asked gently.
“I really have no idea. Go to London, and begin again.”
“And when will you come back?”
“That,” he said, turning towards her, “depends entirely upon you.”

The cat was asleep on the chair, the baby was playing on the floor, and the boys had gone out into the street with their ball. It was the kind of day on which nothing ever happens. After breakfast we washed the dishes and made the beds, and then we walked down to the park, where we bought some bread and fed the ducks. The sky was blue, the leaves were green, and the apples were just turning red. My little sister wanted to know why the moon was still there, and whether fish could hear, and who had thought of calling a horse a horse. I told her that she would find out when she was older. "That's what people always say when they don't know," she said. Of course she was right. We laughed about it all the way home, and I have been trying to answer her questions ever since.
